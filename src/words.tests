fn joined(text: Str) -> Text { split(text).join(" ") }

test joined {
  "Crème Brûlée, 2 POTS & a glass!" => "creme brulee 2 pot a glass"
  "green-tea_cups"                  => "green tea cup"
  "Чашка кофе"                      => "чашка кофе"
  "緑茶の店 tea"                    => "緑 緑茶 茶の の店 tea"
  " — "                             => ""
}
