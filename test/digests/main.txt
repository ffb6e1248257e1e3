in_order pass 1: 1000000 placed, 0 deferred, 1 tails, 1995564350268142686
in_order pass 2: 1000000 placed, 0 deferred, 182895 tails, 14064268094541350936
in_order pass 3: 1000000 placed, 0 deferred, 283916 tails, 17033693916010400222
shuffled pass 1: 1000000 placed, 0 deferred, 1 tails, 1995564350268142686
shuffled pass 2: 1000000 placed, 0 deferred, 182413 tails, 15319778999575018553
shuffled pass 3: 1000000 placed, 0 deferred, 283518 tails, 12582628270196978285
skewed pass 1: 1000000 placed, 0 deferred, 1 tails, 13940823396254929162
skewed pass 2: 1000000 placed, 0 deferred, 164373 tails, 11747445507833738289
skewed pass 3: 1000000 placed, 0 deferred, 289783 tails, 11223367896744853640
grouped pass 1: 1000000 placed, 0 deferred, 1 tails, 17060854870466603328
grouped pass 2: 1000000 placed, 0 deferred, 182095 tails, 7231118004820361740
grouped pass 3: 1000000 placed, 0 deferred, 282156 tails, 12987468501230909491
full pass 1: 782792 placed, 217208 deferred, 0 tails, 9894660991923349528
full pass 2: 474251 placed, 525749 deferred, 95446 tails, 14307470713690573099
full pass 3: 482055 placed, 517945 deferred, 111409 tails, 3018159248685849728
full_grouped pass 1: 782134 placed, 217866 deferred, 0 tails, 3411986138856830635
full_grouped pass 2: 389304 placed, 610696 deferred, 140819 tails, 780268239266780728
full_grouped pass 3: 393249 placed, 606751 deferred, 145749 tails, 1926507266410718984
