every twentieth: 949981 moved, 5126063905022471687, region 808540794953244566, 1 holes
freeing the odd keys: 550000000 bytes free in 450001 holes
both ends: 999998 moved, 18071013505390356409, region 17134298838478596661, 1 holes
pinned: at most 157117100
pinned: 247578 moved, 10082860557225460739, region 10720309520100150364, 400279 holes
scattered, a megabyte: 2796 moved, 4811930696562458012, region 2093649025193436288, 532128 holes
scattered, every hole: 993454 moved, 15246499113408796583, region 10796428133274101382, 1 holes
freeing every block: 1000000000 bytes free in 1 holes
