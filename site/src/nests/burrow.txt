10se 13se 8sw 16sw / 11se o o o 10sw / 8e o o o o 15w / . 13e o o o 6w . / 8e o o o o . / 6e o o o 8nw / 9ne 5nw 3ne 13nw
5se . 13sw . / . o o o 9sw / 12se o o o o 16w / 11e o o 5sw o o 8w / 10e o o o o 10nw / . o o o 8nw / 5ne 11ne 12nw 11nw
9se 9se 7se 11sw / . o o o 10w / 10e o o o o 8w / . 5ne o o o 7w . / 13e o o o o 11w / 13ne o o o 12nw / 10ne 10ne 9ne 10nw
. 11se 8se 9sw / 6se 8e o o 8w / . o o o o 6sw / 15e o o o o o 15w / 7ne o o o o 8w / 12ne o o 3w . / 14ne 8ne 17nw .
8se 13se 11sw . / . o o 4se 11sw / . o o o o . / 15e o o o o o . / 10e o o o o 9w / . 4nw o o . / . 9ne 13nw 7nw
11se 9se 7sw 5sw / 9se o o o 11sw / 10se o o o o . / . o o . o o 11w / 10e o o o o 6w / 12e o o o . / 7ne . . 9nw
. 10se 11sw . / 10se 10se o o 9w / 14e o o o o . / 11e o o o o o . / 14e o o o o 8w / 11ne o o 3ne . / 6ne 9ne . .
16se 14se 9se . / 10e o o o . / 6e o o o o 17w / . 9se o o o 9nw . / . o o o o 10w / . o o o 11w / 15ne . 12nw 8nw
10se 12se 5se . / 9se o o o 8sw / . o o o o 10w / . . o o o . . / 11e o o o o . / 10e o o o 7w / 11ne . 4ne 9nw
. 6sw 11sw 8sw / 9e o o o 9w / . o o o o 9w / . . o 6ne o . . / 11e o o o o 11w / 10e o o o 15nw / 4ne 7nw . 11nw
13se 10se 13sw . / 9se o o 6se 9sw / . o o o o . / 10e o o o o o . / 8ne o o o o 7w / 6ne . o o . / . 10ne 12nw 7nw
9se . . . / 9e o o 5se 14sw / 8e o o o o 11w / 11e o o o o o . / . o o o o 12w / 12ne 9nw o o 7w / . . 10nw 11nw
. 5sw 9sw 11sw / . o o o 8w / . o o o o . / . . o o o 4nw . / 7e o o o o 15w / 9e o o o 12nw / 10ne . . 12nw
7se 5sw 6se 15sw / 7e o o o 11w / . o o o o . / . 11e o o o . . / 10e o o o o 10w / . o o o 16nw / 9ne 7nw 10nw 14nw
. . . 16sw / 10se 6sw o o . / . o o o o 15w / 19e o o o o o . / 11e o o o o 13w / . o o 12nw 14nw / 9ne . 8nw .
. 9se 15sw . / 10se 5e o o 11sw / 10se o o o o 12w / 18e o o o o o 9w / 6ne o o o o . / 5e o o 4ne . / . 13ne . .
. 7sw 10sw 12sw / . o o o 9w / . o o o o 15w / . 7ne o o o 10w . / 14e o o o o 11w / 15ne o o o 10w / 11ne 7nw 8ne .
12se 9se . 9sw / . o o o . / 13e o o o o 11w / . 6ne o o o 9w . / 12e o o o o 9w / 9e o o o 14nw / 15ne 10ne . 9nw
11se 12sw 11sw . / 11se o o 6sw 11sw / 5se o o o o 11w / 10e o o o o o 13w / . o o o o . / . 7e o o 12nw / . 11ne 14nw 11nw
