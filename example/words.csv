word,topic,stage,frequency,urgent,picture
stop,,1,60,yes,✋
help,,1,50,yes,🆘
toilet,,1,30,yes,🚽
it hurts,,1,10,yes,🤕
want,,1,95,,🤲
more,,1,90,,➕
yes,,1,85,,👍
no,,1,85,,👎
finished,,1,60,,🏁
I,,2,80,,🙋
you,,2,55,,👉
go,,2,65,,🟢
like,,2,50,,❤️
look,,2,35,,👀
again,,3,30,,🔁
what,,3,25,,❓
where,,3,20,,🧭
wait,,3,15,,⏳
big,,3,8,,🐘
little,,3,8,,🐜
apple,Food,1,22,,🍎
water,Food,1,40,,💧
juice,Food,1,30,,🧃
biscuit,Food,1,28,,🍪
banana,Food,1,18,,🍌
milk,Food,2,20,,🥛
bread,Food,2,14,,🍞
cheese,Food,2,12,,🧀
pasta,Food,2,13,,🍝
pizza,Food,2,11,,🍕
chips,Food,2,10,,🍟
sandwich,Food,2,9,,🥪
ice cream,Food,2,8,,🍦
egg,Food,3,5,,🥚
rice,Food,3,5,,🍚
soup,Food,3,3,,🍲
carrot,Food,3,3,,🥕
grapes,Food,3,6,,🍇
orange,Food,3,4,,🍊
cake,Food,3,7,,🍰
chicken,Food,3,6,,🍗
fish,Food,3,2,,🐟
strawberry,Food,3,4,,🍓
cereal,Food,3,7,,🥣
ball,Play,1,25,,⚽
bubbles,Play,1,24,,🫧
music,Play,1,30,,🎵
book,Play,2,18,,📖
teddy,Play,2,14,,🧸
blocks,Play,2,12,,🧱
puzzle,Play,2,8,,🧩
my turn,Play,2,20,,🎲
train,Play,3,7,,🚂
paint,Play,3,9,,🎨
tablet,Play,3,16,,📱
Mum,People,1,35,,👩
Dad,People,1,30,,👨
teacher,People,2,20,,🧑‍🏫
friend,People,2,12,,🧒
Grandma,People,3,8,,👵
Grandpa,People,3,6,,👴
baby,People,3,4,,👶
happy,Feelings,2,18,,😀
sad,Feelings,2,14,,😢
angry,Feelings,2,10,,😠
tired,Feelings,2,12,,😴
I need a break,Feelings,2,22,,☕
scared,Feelings,3,6,,😨
too loud,Feelings,3,9,,🙉
home,Places,2,20,,🏠
outside,Places,2,22,,🌳
school,Places,3,10,,🏫
shop,Places,3,5,,🛒
swimming pool,Places,3,6,,🏊
bus,Places,3,8,,🚌
red,Colors,3,5,,🔴
blue,Colors,3,5,,🔵
yellow,Colors,3,4,,🟡
orange,Colors,3,2,,🟠
purple,Colors,3,2,,🟣
