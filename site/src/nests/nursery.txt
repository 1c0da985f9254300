. 7sw 10sw / 9e o o 9sw / . o o o . / . o o 5w / . 9ne 10nw
. 8sw 7sw / . o o . / 9e o o o . / 5e o o . / . 3ne 8nw
7se 6sw 8sw / 3e o o . / 11e o o o 8w / 6e o o 6w / 7ne 6nw 11nw
. . . / 5e o o . / . o o o 11w / . o o 8nw / 11ne 7nw 10nw
9se 4sw 11sw / 6se o o . / 7e o o o 8w / 7e o o 7nw / 11ne . 8nw
10se . . / . o o . / 10e o o o . / . o o 6nw / 11ne 5ne 7nw
10se 5se . / 6se o o 7sw / 11e o o o . / . o o . / 7ne . 9nw
