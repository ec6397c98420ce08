# Taiwanese and Hakka words
char U+2028E ⿰亻⿸厂⿱土土
char U+2A736 ⿰亻⿴囗大
char U+28468 ⿺辶日
char U+241AC ⿱毛灬
char U+29D5A ⿰魚土
char 迌 ⿺辶月
char 囝 ⿴囗子
char 囡 ⿴囗女

# Place names
char 廍 ⿸广⿰⿱立口阝
char 坔 ⿱水土
char 埕 ⿰{left-土}⿱口王
char 硘 ⿰石⿴囗口
char 汫 ⿰氵井
char 凼 ⿶凵水

# Personal names
char 堃 ⿱⿰方方土
char 峯 ⿱山⿱夂丰
char 喆 ⿰⿱士口⿱士口
char 犇 ⿱牛⿰牛牛
char 淼 ⿱水⿰水水
char 鑫 ⿱金⿰金金
char 彣 ⿰文彡
char 姰 ⿰女⿹勹日
char 焱 ⿱火⿰火火

# Others
char 閄 ⿵門人
char 椚 ⿰木門
char 匞 ⿷匚工
char 誩 ⿰言言
char 瞐 ⿱目⿰目目
char 畾 ⿱田⿰田田

# Characters that Unicode lacks take codes for private use.
char U+E000 ⿰{small-口}⿳宀一女
char U+E001 ⿱艹⿲扌木阝
