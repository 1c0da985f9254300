10se 6se 11sw 8se 3sw . / 10se o o o o 14w 5sw / 11se o o o o o o 9sw / 8e o o 6w 10e o o o 18sw / 18e o o o o o 3sw o o 10w / . 7e o o o o o o o 11w . / 7e o o 7ne o o o o o 10w / 7e o o o 15nw 12nw o o 7w / 8ne o o o o o o 6w / 5ne 20ne o o o o 12w / . 9ne 3ne 15ne 7ne 6nw
10se 8se 9se 10sw 15sw 9sw / 10se o o o o o 9sw / 7se o o o o o o 8w / 12se o o o o 9e o o 16sw / 5e o o 10e o o o o o 15w / . 13ne o . 13se o . . o . . / 13e o o o o o 6w o o 4w / 10e o o 12ne o o o o 18nw / 19e o o o o o o 5nw / . o o o o o 5nw / 9ne 13ne 14ne 4nw . 11nw
6se 17sw 9se 10sw 9sw 11sw / 11e o o o o o 18w / 8se o o o o o o 7w / . o . 12sw o 10sw o o 7w / 18se o o o 10w o 12se o o 9sw / 12e o o o o o o o o o 17w / 6e o o 4sw o . o o o 15nw / 8e o o 7ne o 6ne 12ne o 16nw / 17e o o o o o o 7w / 4ne o o o o o 17w / . 6nw 9ne 6nw 17nw 11nw
10se . 16sw 14se 13sw 9sw / 9e o o o o o 13w / 7se o o 5w o o o 7w / 8se o o o o o o 6nw 11sw / 7e o o o 6ne o 7se o o 8w / 7e o o o o o o o o o 21w / . o o 11se o 7sw o o o 8w / 8ne 17ne o o o o o o 13w / 6e o o o 6e o o 10nw / 7ne o o o o o 19nw / 18ne 6nw 13nw 8ne 15ne 9nw
10se 10sw 6se 9se 14sw . / 4se o o o o . . / 13e o o o o o o . / 21se o o o o o o o 7w / 9se o 8ne 16se 11e o o o o 12sw / 3e o o 11e o o o 14nw o o . / 13ne o o o o 7w 10nw 4ne o 10nw / . o o o o o o o 16nw / 12e o o o o o o . / 9ne 15ne o o o o 16w / . . 8ne 11ne 9ne 6nw
7se 10sw 11sw 9se 19sw . / 12se o o o o o 9w / 9e o o o o o o 15w / 7se o o 6ne o 9nw o o 10w / 16e o o o o o 9sw 7se o . / 8e o o . o o o 7se o o 3w / 11ne o 13se 16e o o o o o 8nw / 5e o o 14ne o 10nw o o 9w / 13e o o o o o o 16w / 8e o o o o o 14w / 5ne 13nw 6ne 21ne . 5nw
20se 15sw 8sw 9se 8sw 7sw / 6e o o . o o 9sw / 13e o o o o o o 6sw / 17se o o o 16sw 8se o o 5sw / . o 6sw . o . o o o 13sw / 12e o o o o o o o o o 19w / 11ne o o o . o 12ne . o 10nw / 6ne o o 7nw 14ne o o o . / 13ne o o o o o o 14w / 8ne o o . o o 3w / 11ne 9ne 9nw 12ne 3nw 11nw
17se . 14sw 10sw 4se 17sw / 15e o o o o o 10sw / 12e o o o 3e o o . / 19se 10se o o o o o 9sw 9sw / 6e o o 6e o o o o o 14w / 7e o o o 15se o 13nw o o o 7w / 7ne o o o o o . o o 8w / 6ne . o o o o o . 9nw / 11e o o 9ne o o o . / 10ne o o o o o 9w / 8ne . 8nw 17ne 4ne 17nw
4se 14sw . 11se 15se . / 14e o o o o o 13w / . o o o o o o 7w / 4e o o 10ne o 11nw 18sw o . / . o 3e o o 12nw o o o 12w / . o o o o 15w o o o o 13w / 9e o o o 13nw o o 5ne o . / 9ne o 11nw . o 11e o o 7nw / 15e o o o o o o 12w / 10e o o o o o 12nw / 5ne 20nw 9ne . 7nw 5nw
. 4se 8se 8se 13se . / . 15se o o o o 19sw / 7se 15e o o o o o 11w / 10e o o o 8sw . o o 10sw / 9e o o 6w o o o o o 16w / 14e o o o o o o o o o 9w / 8ne o o o o o 9nw o o 13nw / 5e o o 10ne 5sw o o o 8w / 6ne o o o o o 12ne 15nw / 16ne o o o o 12w . / 8ne 16nw 10nw 20ne 8nw .
13se 7se . 3se 14se 10sw / 11e o o o o o 11w / 11e o o o 9sw o o . / 9se o 6e o o o . o 8sw / 10e o o 8sw o o 9w o o 4w / . 10ne o o o o o o o 7w . / 5e o o 10ne o o 8sw o o 7w / . o 9e o o o . o . / 8e o o 10ne o o o 6nw / 11e o o o o o 13w / 18ne 10nw . 4ne 15ne 21nw
15se 12sw 8sw 12se 14sw 10sw / 13e o o o o o 9w / 5se o o . o o o 8w / . o 18e o o o o . 8sw / . o o . o . o o o 9w / 5e o o 8e o o o . o o 7w / 7e o o o . o . o o 9w / 6ne . o o o o 13w o 17nw / 11e o o o . o o . / 13ne o o o o o 13w / 7ne 16ne 7nw 4ne 11ne 19nw
6se 4se 7se 13se 13se 14sw / 10se o o o o o . / 15se o o o o o o . / 5se o o o 9ne o o o 16sw / 7e o o 7ne 11nw o . . o 12sw / 10e o o o o o o o o o 14w / . o 15se 9se o . 9sw o o 8w / 7e o o o 3nw o o o 7w / 16e o o o o o o . / . o o o o o 11w / 21ne 14nw . . 9nw 9nw
14se 8se 13se 10sw 13se . / 8se o o o o o . / 12e o o o o o o 16w / 14se o o o . o 3nw o 10sw / 11e o o o o . o o o 12w / 4e o o 12ne o o o 12sw o o 3w / 15ne o o o 6nw o o o o . / 14ne o 9ne o . o o o 9nw / 6ne o o o o o o 21w / 11e o o o o o 14nw / 6ne 9ne . 17ne 14ne 20nw
18se 10sw . 21sw 11se 7sw / 13e o o o o o 8sw / 9e o o o . o o 6sw / 7e o o o o 11sw o o 14sw / 13e o o o o o 6ne o o 6w / . . o o . o 8nw o o 10nw . / . o o 12e o o o o o 13w / 9ne o o 9sw o o o o 7w / 11ne o o 14e o o o 8nw / 7ne o o o o o 15w / . . 16nw 15ne 14nw 13nw
16se 11se . 5se 13sw . / 6se o o o o o 10w / 10e o o o o o o 17w / 20e o o o o o 6w o 12sw / 8e o o 13se o o 9se o o 10w / . 16e o o o o o o o 14nw . / 7e o o 8se o o 3w o o 10w / 12ne o 17e o o o o o 8w / . o o o o o o 8nw / . o o o o o 12w / 21ne 10nw 8nw 14ne 12ne 21nw
7se 15sw 11sw 12se 11sw 3sw / . o o o o o 11sw / 10e o o o o o o 17w / 12se o o 9se o 4nw o o 7w / 15se o 10ne 14e o o o o o 14w / 7e o o 13e o o o . o o 5w / 15ne o o o o o 15w 6ne o . / . o o . o 7e o o 15nw / 7ne o o o o o o 11w / 21ne o o o o o 5nw / 8ne 18ne 7nw 5nw 7nw 9nw
5se 9sw 11sw 6sw . . / 10e o o o 6sw 14sw 9sw / . o o o o o o 11sw / 16se o o 8w o o o o 11w / . o 8e o o o 7nw o o 7w / 15e o o o 7ne o 11nw o o o 6w / 12ne o o 11w o o o . o 14nw / 6e o o o o 12w o o 4w / 20e o o o o o o 8w / 10ne 9ne 12ne o o o . / . . 7ne 11ne 16ne 11nw
. 7se 10se 18se 9sw 13sw / 9se 6se o o o o 14w / 12e o o o o o o 13w / 21se o o o 16se o o o 14sw / 18se o o o 10w o o o o . / 4e o o 13se o 10ne o 6se o o 5w / 12ne o o o o 7ne o o o 14nw / 11ne o o o 11nw o o o 12nw / 9ne o o o o o o 15w / 13ne o o o o 9nw 9nw / . . 13ne 12ne . .
9se . . 12se 14se 17sw / 14e o o o o o 17sw / 9se o o o 12w o o 6sw / 16se o 12se 16e o o o o 7sw / 17e o o o o o o o o . / . 12ne o . o o o 9nw o 7nw . / 16e o o o o o o o o 15w / . o o o o 13w 7nw o 9nw / 8ne o o 5w o o o 6w / 13e o o o o o 14w / 13ne 10nw . . 12ne 7nw
. 5sw 8se 17sw 7se 4sw / 7se o o o o o 14w / 13e o o o o o o 21sw / 6se 5ne o o o 13sw . o 12sw / 17se o o o 6ne o . o o . / 21e o o o o o o o o o 14w / 6ne o o 10nw o 9sw o o o 9w / 11ne o . 8e o o o 7ne 9nw / . o o o o o o 15w / 19e o o o o o 17nw / 5ne 10nw 9ne 4nw . 6nw
18se 10sw . 18se 17sw 15sw / 12e o o o o o 6sw / . o o 7w o o o 10w / 7se o 10sw o o o o 5sw . / . o o 11sw o o 5w o o 7w / 10e o o o o o o o o o 8w / 13ne o o 7e o o 10nw o o 9w / 11ne . o o o o 8sw o 10nw / 9e o o o 6nw o o 9nw / 4ne o o o o o . / 13ne 15ne . 11nw 11ne 15nw
. 9se 7se 13sw 5sw . / 11se 8se o o o . 15sw / 10se o o o o o o 10w / 13e o o o 12se 10sw o o 8w / 11e o o o o o o 11w o 11sw / 11e o o o o o o o o o 18w / 14ne o 8e o o o o o o 11nw / 11ne o o 3w 7e o o o 9w / 15e o o o o o o 13nw / 16ne . o o o 12nw 11nw / . 7ne 10nw 5nw 11nw .
12se 11sw 15se 11sw . . / 12e o o o 14se . 10sw / 11se o o o o o o 11sw / 15se o 12sw o 12e o o o . / 11se o o 3se o o o o o 6w / . o o o o o o o o o 19w / 15ne o o o o o 6nw o o 3w / 11e o o o . o . o 13nw / 12e o o o o o o 16nw / 18ne 11ne 7e o o o . / . . 6ne 9ne 7ne 15nw
10se 3se 8sw 16se 13se 15sw / 19se o o o o o 17sw / 10e o o o . o o 9sw / 9e o o o 15sw o o o 9sw / 11e o o o o o o o o 18w / . . o 15ne o 13nw o 6sw o 12sw . / 15e o o o o o o o o 14w / 13ne o o o . o o o 8w / 6e o o 6nw o o o . / 10e o o o o o 7nw / 16ne 14nw 18ne 13ne 6nw 13nw
14se 18se . 11se 11se 8sw / 12e o o o o o . / 9se o o o 8w o o 8sw / 14se o o o o o o o 21w / 11e o o o o o o o 10sw . / . 11ne o 5se o 9sw o 4nw o 12sw . / . 15ne o o o o o o o . / 10e o o o o o o o . / 10e o o 13e o o o 4nw / 11e o o o o o 13w / . . 10ne 15ne 16nw 11nw
11se 10sw . 16se 11sw 6sw / 16e o o o o o . / 5se o o 8w o o o 12w / 20se o o o o o o 11w 13sw / 7e o o 10se 10sw o o o o 8w / 7e o o 6e o o o 10nw o o . / . o o o o 10ne 7nw o o 10w / 13ne 12e o o o o o o 9w / 8e o o o 6nw o o 9w / 10e o o o o o . / . 7ne 7nw 12ne 15ne 12nw
11se 8se 3se 13se 4sw 9sw / . o o o o o 8sw / 15e o o o o o o . / 12e o o o 6nw 12sw o o . / 8se o 7e o o o o 12w o 12sw / 8e o o o 9w o 8ne o o o 8w / 15ne o 14e o o o o 10w o 9nw / 6e o o 6w 9sw o o o 5nw / 14e o o o o o o . / 11ne o o o o o 17w / 5ne . . 7ne 11ne 11nw
19se 8se 13se 18sw 5sw 6sw / 8se o o o o o . / . o o o o o o 10sw / 10e o o o 10sw o 7nw o 10sw / . 9ne o o o o o o o 21w / . 16e o o o o o o o 18nw . / 10e o o o o o o o 6w . / 11ne o . o 11ne o o o 7w / 13e o o o o o o 12w / 11e o o o o o 15nw / 16ne 13nw 20ne 6ne . 17nw
. . 9sw 14se 12sw . / 11e o o o o . 14sw / 13e o o o o o o 14w / 14se 4sw o . o o o o 14w / 14e o o o o 17se o o o 7w / . o o o o 8w o o o o 10w / 10e o o o 14e o o o o 13nw / 18ne o o o o 7sw o 4ne 9nw / 15ne o o o o o o . / 7ne 11e o o o o . / . 13ne 12nw 16nw . 4nw
. . 20se 6sw 19sw . / 3se 11e o o o 12se 16sw / 19e o o o o o o . / 19se o o 9se o o o o 11w / . o 7sw 15e o o o o o 12sw / 16e o o o o o o o o o 11w / 13ne o o o o o . . o 10nw / . o o o o 4sw o o 6w / . o o o o o o 18w / 9ne 11nw o o o 9w 11nw / . 13ne . 15nw 16nw .
. 16se 9sw 17sw 9se 14sw / . 14e o o o o 18sw / 7se 9se o o 14sw o o 7w / 19e o o o o o o 9w . / . o o o o o o o o 8w / 10e o o 6se o o o 9sw o o 5w / 7ne o o o o o o o o 15w / 10ne 18e o o o o o o 15w / 5e o o 6e o o 10ne 9nw / 15ne o o o o 10w . / 16ne 6nw 19nw . 17nw .
. . 7se 11sw 13sw 9sw / 19se 6se o o o o 13w / . o o o o o o 4sw / 18e o o o o o o o 13w / 7se o 8e o o o 6ne o o 10sw / 3e o o 11e o o o 4e o o . / 13ne o o 11ne o o o 9w o 9nw / 14e o o o o o o o 11w / 11ne o o o o o o 14w / 12e o o o o . 15nw / 11ne 7nw . 12ne 15nw .
. 13se 8sw 14sw 9sw . / . 10e o o o 6sw 9sw / . 6e o o o o o 13sw / 20se 9se . o o o o o . / 12se o o o o o o o o 18w / 12e o o o 10se o 8sw o o o 8w / . o o o o o o o o 14w / . o o o o o 9w 15nw 15nw / 11ne o o o o o 16w . / 12ne 10e o o o 17nw . / . 12ne 11nw 19nw 12nw .
. 10se . 18se 13sw . / . 8e o o o 15sw 6sw / . 10e o o o o o 7sw / 18se 11e o o o o o o 18w / 6se o o 5w o o o o o 12w / 6e o o 9e o o o 7ne o o 8w / 13e o o o o o 9sw o o 10w / 11e o o o o o o 18w 10nw / 9ne o o o o o . . / 9ne 15ne o o o 15nw . / . 16ne 12nw 11nw 17nw .
. 15se 11sw 14sw . . / 19se 12sw o o 6sw 13sw . / . o o o o o 9sw 18sw / 13e o o o o o o o 18w / . o 13e o o o o o o 13sw / 19e o o o o o o o o o 19w / 15e o o o o o o 13w o 7nw / 8ne o o o o o o o 15nw / 19ne 10e o o o o o . / . 15ne 10nw o o 11nw 11nw / . . 14ne 9nw 13nw .
10se 12se 10se . 10sw . / . o o o o 7sw 12sw / 18e o o o o o o . / 12e o o o o o o o 16w / 9e o o 7nw o o o o o 8w / . 13ne o o . 11nw 8nw o o 10nw . / 15e o o o o o 12sw o o 9w / 8ne o o o o o o o 11nw / 11ne o o o o o o 14nw / 10ne 14e o o o o 9nw / . 12ne 16nw 19nw 13ne 12nw
