// The wins that tests play. This isn't a .tests file, so that run.stet can use them too.

// `flight` counts from 1. A gentle win meets the par for damage, a quick one meets the par for
// moves, and best_1 meets both. The last five only tie with one of those, or fall short.
pub table Win | flight: Size | damage: Int | moves: Int | keys: Str {
  best_1      | 1            | 35          | 9          | "L.kLJhhfff"
  gentle_2    | 2            | 35          | 18         | "hkkkksjjj...hhhhhhjllfff"
  quick_2     | 2            | 39          | 16         | ".....hkkkksh.khhhhhjllff"
  gentle_3    | 3            | 33          | 15         | "llkkkkkkhhhhjjjff"
  quick_3     | 3            | 35          | 13         | ".........llkkkkhhhhjjjf"
  gentle_4    | 4            | 42          | 21         | "......hhkkhlllllllljlkksjjjf"
  quick_4     | 4            | 55          | 16         | ".......hhkksllllllljlkkff"
  gentle_5    | 5            | 48          | 19         | "llkkkhsllll...lljjjjhhff"
  quick_5     | 5            | 55          | 15         | ".llkkkhsllllll......hhff"
  gentle_6    | 6            | 37          | 12         | "lkkhs.....sllkkshff"
  quick_6     | 6            | 38          | 11         | ".lkkh.s......skkklsf"
  gentle_7    | 7            | 45          | 10         | ".........kksjllllj..lffff"
  quick_7     | 7            | 46          | 9          | "..........kksjllll..lffff"
  gentle_8    | 8            | 96          | 29         | ".......khskllkklsh.....jjlllljlkkhk.hsksk...hf"
  quick_8     | 8            | 103         | 27         | ".......khskllkklsh....lsksjhjjlllljl..kkfff"
  tied_1      | 1            | 35          | 9          | ".lllklljhhfff"
  slow_1      | 1            | 35          | 11         | "hllllklljhhfff"
  as_slow_1   | 1            | 35          | 11         | "L.kLJhhkjfff"
  tied_2      | 2            | 35          | 18         | ".hkkkksjjj..hhhhhhjllfff"
  slow_2      | 2            | 35          | 20         | "lh.hkkkksjjjhhhhhhjllfff"
}

// Each of these sets a record when they're played in order, and together they earn every star.
pub const par_wins =
  Win.all.filter(win => win is not :tied_1 | :slow_1 | :as_slow_1 | :tied_2 | :slow_2)

// Returns the keys that choose the flight in the menu, and then win it.
pub fn winning(win: Win) -> Text { "{win.flight}{win.keys}" }

// Sets flight 2's damage record, and then a different moves record.
pub const two_records = "{Win.gentle_2.keys}r{Win.quick_2.keys}"

// These set both records of flight 1, and leave flight 5 on turn 7.
pub const win_and_run = "{winning(:best_1)}m5L"
