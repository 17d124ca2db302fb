// Lines for tests to write chapters with. Each comment has the number of words.

// 41
pub const a =
  "天快黑的时候，林晚才走到渡口。船夫已经收了桨，蹲在岸边抽烟，说今晚风大，无论给多少钱都不过河。\n"

// 44
pub const b = "她在茶棚里坐了一夜，听着雨点打在油布上，心里把那封信翻来覆去地想了许多遍，始终猜不透师父的意思。\n"

// 36
pub const c = "第二天清早，对岸来了一条小船，船头站着个穿灰衣的少年，怀里抱着一柄没有鞘的长剑。\n"

// 34
pub const d = "城门口贴着新的告示，围观的人挤了三层，卖糖葫芦的老汉踮着脚也看不见半个字。\n"

// 36, and a rewording of c.
pub const e = "第三天黄昏，对岸漂来一只竹筏，筏头坐着个穿白衣的老者，手里握着一柄生了锈的短刀。\n"

pub const a2 = a.replace("抽烟", "喝酒")
pub const b2 = b.replace("师父", "师兄")
pub const c2 = c.replace("少年", "青年")

// Short lines, each named for what it says.
pub const why = "“为什么？”\n"                        // 3
pub const came = "“你来了吗？”\n"                     // 4
pub const called = "“为什么不叫我？”\n"               // 6
pub const rain = "雨又下起来了。\n"                   // 6
pub const early = "“我早就到这里了。”\n"              // 7
pub const smoke = "船夫已经收了桨，蹲在岸边抽烟。\n"  // 13, and all in a.
pub const tea = "船夫已经收了桨，蹲在树下喝茶。\n"    // 13, and it begins as `smoke` does.
