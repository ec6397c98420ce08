# Components to start from. Each is drawn on a grid from 0,0 (top left) to 100,100.

part 一
  stroke 0,50 100,50

part 口
  stroke 0,0 0,100
  stroke 0,0 100,0 100,100
  stroke 0,100 100,100

part small-口
  stroke 0,20 0,75
  stroke 0,20 100,20 100,75
  stroke 0,75 100,75

part 日
  stroke 0,0 0,100
  stroke 0,0 100,0 100,100
  stroke 0,50 100,50
  stroke 0,100 100,100

part 目
  stroke 0,0 0,100
  stroke 0,0 100,0 100,100
  stroke 0,33 100,33
  stroke 0,67 100,67
  stroke 0,100 100,100

part 田
  stroke 0,0 0,100
  stroke 0,0 100,0 100,100
  stroke 0,50 100,50
  stroke 50,0 50,100
  stroke 0,100 100,100

part 月
  stroke 20,0 20,60 0,100
  stroke 20,0 100,0 100,100 70,100
  stroke 20,30 100,30
  stroke 20,60 100,60

part 土
  stroke 12,40 88,40
  stroke 50,0 50,100
  stroke 0,100 100,100

part left-土
  stroke 0,35 100,35
  stroke 50,0 50,80
  stroke 0,88 100,72

part 士
  stroke 0,40 100,40
  stroke 50,0 50,100
  stroke 15,100 85,100

part 工
  stroke 10,0 90,0
  stroke 50,0 50,100
  stroke 0,100 100,100

part 王
  stroke 5,0 95,0
  stroke 15,50 85,50
  stroke 50,0 50,100
  stroke 0,100 100,100

part 山
  stroke 50,0 50,100
  stroke 0,30 0,100 100,100
  stroke 100,30 100,100

part 井
  stroke 8,28 92,28
  stroke 0,62 100,62
  stroke 30,0 30,62 8,100
  stroke 70,0 70,100

part 丰
  stroke 8,22 92,22
  stroke 15,48 85,48
  stroke 0,74 100,74
  stroke 50,0 50,100

part 人
  stroke 50,0 50,35 0,100
  stroke 50,35 100,100

part 大
  stroke 0,32 100,32
  stroke 50,0 50,32 35,70 0,100
  stroke 50,32 65,70 100,100

part 木
  stroke 0,28 100,28
  stroke 50,0 50,100
  stroke 50,28 0,85
  stroke 50,28 100,85

part 水
  stroke 50,0 50,100 30,100
  stroke 0,32 28,32 0,85
  stroke 95,20 66,47
  stroke 50,28 100,85

part 火
  stroke 18,20 8,45
  stroke 92,20 80,42
  stroke 50,0 50,50 0,100
  stroke 50,50 100,100

part 女
  stroke 42,0 18,62 92,100
  stroke 75,30 55,81 5,100
  stroke 0,30 100,30

part 子
  stroke 15,0 85,0 50,30
  stroke 50,30 50,100 28,100
  stroke 0,55 100,55

part 牛
  stroke 25,5 5,45
  stroke 15,25 92,25
  stroke 0,64 100,64
  stroke 55,0 55,100

part 毛
  stroke 85,0 10,14
  stroke 10,38 85,38
  stroke 0,64 100,64
  stroke 42,8 42,100 100,100 100,85

part 文
  stroke 50,0 50,22
  stroke 0,22 100,22
  stroke 78,22 50,70 0,100
  stroke 22,22 50,70 100,100

part 方
  stroke 50,0 50,22
  stroke 0,22 100,22
  stroke 38,50 85,50 85,100 60,100
  stroke 38,22 38,50 0,100

part 立
  stroke 50,0 50,25
  stroke 8,25 92,25
  stroke 25,50 32,70
  stroke 78,50 62,100
  stroke 0,100 100,100

part 石
  stroke 0,5 100,5
  stroke 48,5 30,48 0,70
  stroke 30,48 30,95
  stroke 30,48 95,48 95,95
  stroke 30,95 95,95

part 言
  stroke 50,0 50,14
  stroke 0,14 100,14
  stroke 15,32 85,32
  stroke 15,50 85,50
  stroke 15,70 15,100
  stroke 15,70 85,70 85,100
  stroke 15,100 85,100

part 金
  stroke 50,0 0,35
  stroke 50,0 100,35
  stroke 30,36 70,36
  stroke 10,58 90,58
  stroke 50,36 50,100
  stroke 18,74 24,84
  stroke 82,74 76,84
  stroke 0,100 100,100

part 魚
  stroke 35,0 0,28
  stroke 22,10 75,10 55,32
  stroke 10,32 10,72
  stroke 10,32 90,32 90,72
  stroke 10,52 90,52
  stroke 50,32 50,72
  stroke 10,72 90,72
  stroke 8,88 0,100
  stroke 34,88 36,100
  stroke 62,88 66,100
  stroke 90,88 100,100

part 夂
  stroke 40,0 5,45
  stroke 27,17 80,17 50,65 0,100
  stroke 27,17 50,65 100,100

part 亻
  stroke 100,0 0,48
  stroke 60,19 60,100

part 氵
  stroke 20,3 85,15
  stroke 0,33 65,45
  stroke 5,98 90,65

part 扌
  stroke 0,25 100,25
  stroke 55,0 55,100 20,100
  stroke 0,66 100,48

part 阝
  stroke 0,0 100,0 50,35 100,55 100,72 50,78
  stroke 0,0 0,100

part 彡
  stroke 90,0 10,25
  stroke 95,32 10,58
  stroke 100,65 0,100

part 艹
  stroke 0,50 100,50
  stroke 30,0 30,100
  stroke 70,0 70,100

part 宀
  stroke 50,0 50,45
  stroke 0,45 0,100
  stroke 0,45 100,45 100,100

part 灬
  stroke 10,0 0,100
  stroke 33,0 37,100
  stroke 62,0 68,100
  stroke 88,0 100,100

part 囗
  stroke 0,0 0,100
  stroke 0,0 100,0 100,100
  stroke 0,100 100,100
  room ⿴ 18,18 82,82

part 門
  stroke 0,0 0,100
  stroke 0,0 40,0 40,36
  stroke 0,18 40,18
  stroke 0,36 40,36
  stroke 60,0 60,36
  stroke 60,0 100,0 100,100 88,100
  stroke 60,18 100,18
  stroke 60,36 100,36
  room ⿵ 22,50 76,92

part 凵
  stroke 0,25 0,100 100,100
  stroke 100,25 100,100
  room ⿶ 16,0 84,84

part 匚
  stroke 0,0 95,0
  stroke 0,0 0,100 100,100
  room ⿷ 20,20 92,80

part 厂
  stroke 12,0 100,0
  stroke 12,0 12,65 0,100
  room ⿸ 28,15 100,100

part 广
  stroke 55,0 55,12
  stroke 12,12 100,12
  stroke 12,12 12,65 0,100
  room ⿸ 26,26 100,100

part 勹
  stroke 30,0 0,38
  stroke 18,15 100,15 100,100 72,100
  room ⿹ 20,38 72,84

part 辶
  stroke 5,5 18,18
  stroke 0,42 20,42 20,82
  stroke 0,98 20,82 42,100 100,100
  room ⿺ 40,0 92,80
