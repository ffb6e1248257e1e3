pass 1: 1000000 placed, 0 deferred, 1 tails, 16839997308581856121, 1 holes
pass 2: 702433 placed, 0 deferred, 114174 tails, 3622845294422355294, 127421 holes
pass 3: 700384 placed, 0 deferred, 125227 tails, 16480382710472755578, 147709 holes
pass 4: 698255 placed, 0 deferred, 129795 tails, 13765756217610670603, 153744 holes
pass 5: 692944 placed, 0 deferred, 130219 tails, 9252512432052641512, 155700 holes
pass 6: 697807 placed, 0 deferred, 131415 tails, 14529879368669073002, 156331 holes
pass 7: 697763 placed, 0 deferred, 130624 tails, 4349337988349105658, 155894 holes
pass 8: 699275 placed, 0 deferred, 129552 tails, 12350897422546199392, 155137 holes
pass 9: 698066 placed, 0 deferred, 130868 tails, 10331301521118002471, 155818 holes
pass 10: 699463 placed, 0 deferred, 130384 tails, 2166094165393494703, 155350 holes
pass 11: 699158 placed, 0 deferred, 130921 tails, 2163307453552837679, 155750 holes
pass 12: 701838 placed, 0 deferred, 130670 tails, 18286135923078268990, 154867 holes
pass 13: 696637 placed, 0 deferred, 130710 tails, 14385328076466582198, 155763 holes
pass 14: 702143 placed, 0 deferred, 129889 tails, 10429992835797579802, 154826 holes
pass 15: 695407 placed, 0 deferred, 130456 tails, 18277487076569777697, 155349 holes
pass 16: 704962 placed, 0 deferred, 129705 tails, 15412072528857556824, 154096 holes
pass 17: 701225 placed, 0 deferred, 130393 tails, 1052999066524086596, 154749 holes
pass 18: 699687 placed, 0 deferred, 129872 tails, 10742245888575029980, 154768 holes
pass 19: 701267 placed, 0 deferred, 129928 tails, 3433134737788771145, 154072 holes
pass 20: 700763 placed, 0 deferred, 130692 tails, 13420034769588890747, 155455 holes
pass 21: 701650 placed, 0 deferred, 130105 tails, 322169432210196127, 154795 holes
pass 22: 700892 placed, 0 deferred, 130886 tails, 16224571269415220685, 155170 holes
pass 23: 703013 placed, 0 deferred, 129269 tails, 3052898776376583925, 153354 holes
pass 24: 700656 placed, 0 deferred, 130106 tails, 7918281053152638601, 155120 holes
pass 25: 696753 placed, 0 deferred, 129986 tails, 12125034974804226894, 154929 holes
pass 26: 699889 placed, 0 deferred, 130403 tails, 10714250743697006242, 154755 holes
pass 27: 701223 placed, 0 deferred, 130274 tails, 9594429062794904699, 154934 holes
pass 28: 696845 placed, 0 deferred, 130050 tails, 17794366524726625459, 155348 holes
pass 29: 701962 placed, 0 deferred, 130538 tails, 14472519333508232258, 155216 holes
pass 30: 699492 placed, 0 deferred, 130422 tails, 4340248722198124412, 155221 holes
pass 31: 699610 placed, 0 deferred, 130122 tails, 4736871610720148029, 155069 holes
pass 32: 698792 placed, 0 deferred, 130773 tails, 15925004775314009073, 155578 holes
pass 33: 698763 placed, 0 deferred, 130096 tails, 14126721514217991139, 155410 holes
pass 34: 703002 placed, 0 deferred, 130253 tails, 5848720217641476572, 154942 holes
pass 35: 698999 placed, 0 deferred, 129613 tails, 4707694982592366614, 154997 holes
pass 36: 696462 placed, 0 deferred, 131342 tails, 14986394936494949824, 157309 holes
pass 37: 704115 placed, 0 deferred, 130283 tails, 18360107223407303368, 155060 holes
pass 38: 700625 placed, 0 deferred, 130676 tails, 13935319988176818937, 155615 holes
pass 39: 699976 placed, 0 deferred, 130829 tails, 6468450897985622387, 155463 holes
pass 40: 701026 placed, 0 deferred, 129873 tails, 7091256548663299307, 154825 holes
region: 12784149584973152099
