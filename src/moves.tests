// Moves of whole lines and scenes, whichever half is saved first and whatever else is saved too.
import ./desk { Desk }
import ./ledger { Tally }

const b = "她在茶棚里坐了一夜，听着雨点打在油布上，心里把那封信翻来覆去地想了许多遍，始终猜不透师父的意思。\n"

const d = "城门口贴着新的告示，围观的人挤了三层，卖糖葫芦的老汉踮着脚也看不见半个字。\n"
const p = "“为什么不叫我？”\n"
const q = "“你来了吗？”\n"
const r = "雨又下起来了。\n"

test "short lines that are reordered beside new writing are only moved" {
  var desk = Desk([("1", p + q + b + r)])
  desk.save([("1", q + p + r + b), ("2", d)])
  moved = desk.today().moved_in
  expect desk.today() == Tally { fresh: 34, moved_in: moved, moved_out: moved }
}
