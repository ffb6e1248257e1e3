3 requests, 0 holes: 3 placed, 0 deferred, 1 tails, 10464113281863721854
100 requests, 100 holes: 100 placed, 0 deferred, 4 tails, 9718661278717814761
10000 requests, 10000 holes: 10000 placed, 0 deferred, 913 tails, 16580995305550435811
3 requests, 500000 holes: 3 placed, 0 deferred, 1 tails, 14816650150450162667
hashed_keys: 1000000 placed, 0 deferred, 242404 tails, 2048338889698617286, 1000000 found, 12294323942170379727
one_outlying_key: 1000000 placed, 0 deferred, 242557 tails, 6702844023386485261, 1000000 found, 8113018973445039973
cube_of_keys: 1000000 placed, 0 deferred, 241986 tails, 16618554741849493634, 1000000 found, 10621756751308526572
square_swaths: 1000000 placed, 0 deferred, 238393 tails, 7716719392579282503, 1000000 found, 17798609998436336200
one_group: 1000000 placed, 0 deferred, 162370 tails, 18199456740224406638, 1000000 found, 16739397541991952563
equal_sizes: 1000000 placed, 0 deferred, 1 tails, 15720062628786101919, 1000000 found, 16964664532528377536
all_empty: 1000000 placed, 0 deferred, 0 tails, 4390683650355631860, 1000000 found, 13626550073868614899
9000000 requests: 9000000 placed, 0 deferred, 1 tails, 16317673789824948836
