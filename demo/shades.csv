name,color,finish
正红,#C8102E,matte
朱砂,#D23A2A,satin
胭脂,#9D2933,velvet
绛红,#8C1F28,gloss
石榴,#E02B35,matte
宫墙,#A8322D,satin
樱桃,#B5123E,velvet
枣红,#7A2024,gloss
复古红,#931A1F,matte
中国红,#C6132F,satin
豆沙,#A5575B,velvet
玫瑰豆沙,#B2606E,matte
红豆,#8E4045,gloss
干枯玫瑰,#A6595E,velvet
藕粉,#C9929A,velvet
烟粉,#B77F85,matte
蔷薇,#D4687C,gloss
桃夭,#EE8F9E,velvet
海棠,#DB5A6B,velvet
樱花,#F2B0B8,matte
珊瑚,#F07864,gloss
西柚,#E8604F,satin
蜜桃,#F29C86,matte
柿子,#DD5B2E,gloss
南瓜,#C4602C,satin
枫叶,#B2432A,matte
脏橘,#B85C42,gloss
血橙,#CF4630,satin
番茄,#E8432F,matte
杏黄,#E8955F,gloss
奶茶,#BC8670,哑光
裸杏,#D3A088,丝绒
肉桂,#A86A55,缎光
焦糖,#9C5A35,哑光
栗子,#7B4230,丝绒
可可,#63362E,缎光
砖红,#96402F,哑光
陶土,#B97258,丝绒
红茶,#80352F,缎光
摩卡,#876054,哑光
莓果,#A02555,gloss
树莓,#C22E60,velvet
火龙果,#DA2F7D,satin
玫红,#E0486F,gloss
芭比粉,#F068A8,velvet
梅子,#7E2A48,satin
葡萄,#5E2548,gloss
紫苏,#8C4A72,velvet
酒红,#661528,satin
车厘子,#4E1420,gloss
香槟,#D9AE92,shimmer
玫瑰金,#C98478,shimmer
赤金,#C9793F,shimmer
流霞,#E27A8A,shimmer
星河,#70508F,shimmer
丁香,#B488B5,shimmer
古铜,#8A5A3C,shimmer
月光,#EBD3CE,shimmer
夜莓,#3A1A30,shimmer
墨玉,#0A0A0C,shimmer
