# Each line is a time in milliseconds, and the bytes that the piano sent then.
# Bar 1
1005 90 3e 46 37 3b 4a 39 3b 39
1225 80 3e 40 37 40 4a 40 3b 40
1581 90 43 43
1801 80 43 40
1915 90 45 54
2135 80 45 40
2183 90 39 3e 47 47
2403 80 39 40 47 40
2514 90 48 42
2734 80 48 40
# Bar 2
2791 90 3b 51 4a 3a
3011 80 3b 40 4a 40
3396 90 43 3d
3616 80 43 40
3981 90 43 51
4201 80 43 40
# Bar 3, with F for F sharp
4597 90 3c 3d 4c 3c
4817 80 3c 40 4c 40
5199 90 48 40
5419 80 48 40
5520 90 4a 52
5740 80 4a 40
5803 90 4c 39
6023 80 4c 40
6118 90 4d 41
6338 80 4d 40
# Bar 4, given up after one chord
6412 90 3b 3e 4f 3c
6632 80 3b 40 4f 40
# Bar 3 again
8210 90 4c 3f 3c 39
8430 80 4c 40 3c 40
8815 90 48 51
9035 80 48 40
9099 90 4a 37
9319 80 4a 40
9398 90 4c 49
9618 80 4c 40
9699 90 4e 52
9919 80 4e 40
# Bar 4
10006 90 4f 44 3b 4a
10226 80 4f 40 3b 40
10598 90 43 44
10818 80 43 40
11208 90 43 3c
11428 80 43 40
# Bar 5, after a stop
12999 90 48 3f 39 51
13219 80 48 40 39 40
13582 90 4a 39
13802 80 4a 40
13882 90 48 45
14102 80 48 40
14220 90 47 3f
14440 80 47 40
14513 90 45 48
14733 80 45 40
# Bar 6, without the left hand
14810 90 47 4d
15030 80 47 40
15401 90 48 3b
15621 80 48 40
15692 90 47 39
15912 80 47 40
16006 90 45 54
16226 80 45 40
16292 90 43 4b
16512 80 43 40
# Bar 7
16597 90 3e 3c 42 42
16817 80 3e 40 42 40
17217 90 3b 41 43 4b
17437 80 3b 40 43 40
17515 90 45 3d
17735 80 45 40
17786 90 37 51 47 38
18006 80 37 40 47 40
18094 90 43 3f
18314 80 43 40
# Bar 8
18387 90 45 41 3e 54
18607 80 45 40 3e 40
18991 90 32 40
19211 80 32 40
19309 90 3c 37
19529 80 3c 40
19582 90 3b 42
19802 80 3b 40
19885 90 39 53
20105 80 39 40
# Bars 7 and 8 again, with the right hand alone
22988 90 42 4a
23208 80 42 40
23584 90 43 40
23804 80 43 40
23887 90 45 47
24107 80 45 40
24208 90 47 47
24428 80 47 40
24504 90 43 51
24724 80 43 40
24793 90 45 3b
25013 80 45 40
# The same with the left hand alone
28011 90 3e 38
28231 80 3e 40
28604 90 3b 45
28824 80 3b 40
29218 90 37 50
29438 80 37 40
29780 90 3e 4e
30000 80 3e 40
30408 90 32 40
30628 80 32 40
30694 90 3c 4a
30914 80 3c 40
30986 90 3b 54
31206 80 3b 40
31300 90 39 38
31520 80 39 40
