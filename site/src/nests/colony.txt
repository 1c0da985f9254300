. 13se 10sw 11sw 7sw / 11se 9e o o o 10sw / 18se o o o o o 11sw / 7e o o o o o o 8w / . . o 3sw o . o 7nw . / 13e o o o o o o 7w / 11e o o o o o . / 3ne o o o . 8nw / 18ne 7nw 9ne 7nw .
10se 13se . 3sw . / . o o o 10w . / 6e o o o o 11w 7sw / 4se o . 9sw o o o 11sw / 13e o o o o o o o 16w / 10ne o o o 6ne 11nw o 8nw / 5ne 7e o o o o 11w / . 10ne o o o . / . 7ne 10ne 10nw 7nw
. 13se 12se . . / . 3e o o 3w . / 11se 6sw o o o 14w 8sw / 17e o o o o o o 6sw / 14e o o o o o o o 10w / 8e o o o o o o 17w / 14ne 8e o o o 11nw 8nw / . 10ne o o 7w . / . 12ne 9nw . .
7se 8se 11se 10se 20sw / . o o o o 6sw / 14se o o o o o 10sw / . o 14e o o o o . / 4e o o 11ne o . o o 11w / 10ne o o o o 5sw o . / 3ne o o o o o 11nw / 9ne o o o o . / 10ne 9ne 7nw 8ne 9nw
6se 3sw 13se 11sw 17sw / 11se o o o o 13w / 11e o o o o o 14w / . 3ne o . o o 6w . / . 8e o o o o o 16w . / . 5se o o . o . . / 12e o o o o o 6w / 13ne o o o o . / 9ne 7ne 14ne 8nw 9nw
9se 8se 6se 11se 11sw / 11se o o o o . / 7e o o o o o 6w / 6e o o 6w o 8nw o 10sw / 10e o o o 10sw o o o 9w / . o . o 4e o o 11nw / 11ne o o o o o 3nw / . o o o o 12w / 8ne 12nw 10nw 18nw 4nw
12se 9se . 8sw 5sw / . o o o o 17sw / 11e o o o o o 14w / 11se o . o . o o 13sw / 14e o o o 6nw o o o 6w / 14ne o o 5w o . o 9nw / 9e o o o o o . / 12e o o o o . / . 15ne 9ne 8ne 12nw
19se 5sw 18sw 10sw . / 10e o o o . 9sw / . o o o o o . / . 5ne o o o o o 9w / . 8se o o o o o 7w . / 15e o o o o o 9w . / 15e o o o o o 6w / 19ne 20ne o o o 10w / . 8ne . 9ne 14nw
13se . 14sw 9se 9sw / 11e o o o o . / 11se o o . o o 13sw / 13se o o o 9w . o . / . o o o o o o o 11w / 12ne o 3se 12nw o o o 7w / 4e o o 10ne o o 5nw / . o o o o 9nw / 5ne . 15ne . 18nw
14se 4sw 16sw 11sw . / 6se o o o 8se 20sw / 14e o o o o o 13sw / . 3e o o . o o 5w / . 8se o o o o o . . / . o o . o o 14nw . / 15e o o o o o 10w / . . o o o 9nw / . . 11nw 10nw 15nw
11se . 6se 10se 16sw / 13e o o o o 4sw / 10e o o 8e o o 8w / 7e o o o o o o 14w / 11e o o . o 6e o o 6w / 20e o o o o o o 10w / 7e o o 7e o o . / 9e o o o o 11nw / 16ne 14nw 12ne . 14nw
8se 7se 12se 10sw . / 7se o o o 10sw . / 10e o o o o o . / . 10se o o o o o 18w / . . o . o . o 5nw . / 7e o o o o o . . / 11e o o o o o 12w / 7ne 12ne o o o 10nw / . 7ne 11ne 7ne 12nw
8se 12se 10sw . . / . o o 8se 8sw 10sw / 7se o o o o o . / 8se o 11e o o o o 12sw / 11e o o o o o o o 21w / 11ne o o o o 11nw o 8nw / . o o o o o 14nw / 15ne 6ne 14ne o o . / . . 9ne 14nw 9nw
12se 8sw 16sw . 20sw / 10se o o o o 14w / 3e o o 3e o o 17sw / . o o o o o o 16w / . 6e o o o o o . . / 11e o o o o o o 9w / 8e o o 6nw o o 5w / . o o o o 14nw / 10ne 11nw 9nw 8ne 10nw
. 7se 18se 9sw 15sw / . . o o o 9sw / 14se 6e o o o o 11w / 14se o o 9e o o o 7sw / 11e o o o o o o o 8w / 8ne o o o 9w o o 9w / 13ne o o o o 9w . / . o o o . . / 7ne 4ne 13ne . .
. . 7sw . . / 7se o o 3w 16sw 8sw / 12se o o o o o 9w / 16e o o o o o o 6w / 6e o o 12se o 7sw o o 10w / 7e o o o o o o . / 14ne o o o o o . / 9ne 6nw . o o 6nw / . . 11ne 14ne 11nw
20se 8sw 16se 9se 21sw / 9e o o o o 4sw / 6e o o . o o 9sw / 7e o o o o o o . / . . o . o . o . . / 13e o o o o o o 10w / 10ne o o . o o 5w / 7ne o o o o 15w / 8ne 11nw . 10ne 12nw
. 8sw 12se 6se . / 12se o o o o 11w / 7se o o 5w o o 20sw / 8e o o o 8ne o o . / . . o o o o o 13w . / 8e o o 10e o o o 10w / 4e o o . o o 13nw / 12ne o o o o 7w / 6ne . 16nw 7ne 12nw
. 8se 16se . . / . . o o 6w . / 15se o o o o 11w . / 9e o o o 9w o o 5w / 11e o o o o o o o 10w / 9ne o o 8e o o o . / 12ne 9nw o o o o 18w / . 9e o o 16nw 6nw / . . 16ne . .
9se 11sw . 14se 12sw / 14e o o o o 10w / 17se o o 5e o o 5w / . o 5sw 15sw o o o 12w / 6e o o o o o o o 18w / 10e o o o . 6ne o 14nw / . o o 8w o o 9w / 11e o o o o 10w / 16ne . 6ne 14ne 8nw
. 13se 18se 7se 13sw / 4se 6se o o o 7sw / 11se o o o o o 15w / 12e o o o o o o 12w / . 8ne o 9se o . o 7nw . / 11e o o o o o o 11w / 11ne o o o o o 9w / 10e o o o 16nw 7nw / 19ne 9nw 12ne 10nw .
11se . 11se . 12sw / 10se o o o o 9w / 13se o o 13sw o o 5w / 10e o o o o o o 11w / . 13e o o o o o 12w . / . o o o o o o 13w / 13ne o o 9w o o 12nw / 13e o o o o 18nw / 15ne 12nw 11nw . 10nw
6se . . . . / 8e o o o o 14w / 9e o o 9e o o 5sw / . o . 10e o o o 7sw / 11e o o o . o o o 9w / 11ne o o o . 8nw o 12nw / 9e o o 7nw o o 8w / 10ne o o o o 7w / 8ne 13nw 12nw . 6nw
7se 10sw 16se 10se . / . o o o o 14w / 15se o o 11e o o 8sw / 14se o . 12sw o o o . / . o o o o o o o 11w / 8e o o o 11ne . o . / 9ne o o . o o 11nw / . o o o o . / 19ne 9nw 10ne 10ne .
6se 7se 5se . 14sw / . o o o o 12w / 4se o o o o o 11w / 8se o 11se . o . o 14sw / 14e o o o o o o o . / 10ne o . o . 10nw o 14nw / 11e o o o o o 4nw / . o o o o . / 10ne 10ne 7nw 7nw 5nw
5se 10se 18sw 14se 10sw / 14e o o o o 14w / 11e o o o o o 11w / . o o . o 9se o . / 9e o o o 7sw o o o 11w / 8ne o . o 6se o o 9w / 12e o o o o o 8w / 9e o o o o 12nw / 7ne 4ne 6ne . 8nw
. . 10se . 9sw / 8se 10se . o o 10sw / 14e o o o o o 10w / 11e o o o 6ne o o 11w / 15e o o o o o o o 18w / 9e o o 9nw o o o 7w / 14ne o o o o o 11nw / 8ne o o 10ne 11nw 9nw / 8ne 16ne 15nw . .
. 10se 15sw 11sw 8sw / 7se . o o o . / 6se o o o o o 14w / 8e o o o 6w 8nw o 8sw / 19e o o o o o o o 7w / . o 11ne 6e o o o 7nw / 13ne o o o o o . / 6e o o o 15nw 12nw / . 10nw 9nw 3nw .
20se 14sw 10se . . / 9e o o o 10w . / 11se o o o o 9sw . / . o 10se o o o o 14w / 8e o o o o o o o 21w / 12e o o o o 14nw o 5nw / 7ne . o o o o 7w / . 9ne o o o 8w / . 14ne . 10ne .
. 11se . 9sw . / 9se 14se o o o . / 14e o o o o o 9sw / 14se o o o o . o . / 4e o o . o . o o 5w / . o 5nw o o o o 15nw / 9ne o o o o o 7nw / 7e o o o 8nw 9nw / 21ne 12ne 6nw 8nw .
14se 12sw 17se . . / . o o o 7w . / 19e o o o o o 13sw / 9se o o o . o o . / 12e o o o 10se o o o . / 3e o o 9nw o o o 9nw / . o o o o o 10w / 15ne 10e o o o . / . 17ne 16nw . 9nw
. . 4se 13se 8sw / . 12sw 14se o o 8w / . o o o o o 10sw / 10e o o o o . o . / 10e o o o 6nw o o o 7w / . o 10ne o o o o 8w / 15ne o o o o o 15w / . o o 17nw 7nw 8nw / 6ne 15ne 7nw . .
13se 13sw 9se 12se 12sw / 11e o o o o 11sw / . o o . o o . / 15e o o o o o o . / 6e o o 5sw o . o o . / . o o o o o o 7nw / 6ne o o 3w o o . / 11e o o o o 5nw / 14ne 11nw 15ne 13ne 15nw
. 7se 9sw 7sw . / . . o o 13se 12sw / 15se . o o o o 13w / . o o 12e o o o . / 16e o o o o o o o . / 6e o o o . o o 7w / 10ne o o o o 9w 10nw / 8ne 8nw o o . . / . 3ne 7nw 17nw .
. 9se 9se . 7sw / 11se 6sw o o o 7sw / . o o o o o 13w / 6e o o o . o o 9w / . o o o o o o o 12w / 7e o o . o o o 8w / 15e o o o o o 10w / . o o o 9ne 7nw / 4ne 11nw 16nw 9nw .
8se 12sw 10se . 7sw / 9se o o o o 10w / 19se o o . o o 11sw / 12se o o o 7se o o . / 12e o o o 6nw o o o 9w / 5e o o 9sw o o o 11nw / 5e o o 9ne o o 14nw / . o o o o 8nw / . . 13ne . 8nw
18se . 11se 15sw . / 14se o o o 8w . / 9se o o o o 6sw 18sw / 17e o o o o o o 12sw / 11e o o o o o o o 16w / 14ne o o o o o o 5nw / 15ne . o o o o 15nw / . 9ne o o o 10w / . 18ne 9ne 15nw 11nw
