// Reads a printed list as the maker would. It calls none of the program's code.

// One numbered section of the list.
pub data Made {
  rod: Text,
  pivot: Int? = none,
  holes: List<(Text, Int)> = [],
  counterweights: List<(Int, Int)> = [],
}

type Grams = Decimal(3)

// Returns each arm's section, by the arm's name.
pub fn read_list(list: Str) -> Map<Text, Made> {
  var made = Map<Text, Made>(), arm = ""
  for line in list.lines() {
    words = line.words().list()
    if words is [_, "Arm", name, "on", "level", _, "use", "rod", rod, ..] {
      arm = name.trim_suffix(",")
      made[arm] = Made { rod }
    }

    [number, "mm", ..] = words else continue
    mark = number.to_int() else panic("a mark is a whole number")
    match words[2..] {
      ["drill", "BALANCE", ..] => made[arm].pivot = mark
      ["drill", "for", "arm", name, ..] | ["drill", "for", name, ..] =>
        made[arm].holes.push((name, mark))
      ["stick", "a", weight, "g", ..] =>
        made[arm].counterweights.push(((Grams.read(weight) else panic("a weight")).units, mark))
      else => panic("the maker can't follow this line")
    }
  }

  made
}

pub fn counterweights_on(list: Str) -> Int {
  read_list(list).count((_, arm) => not arm.counterweights.is_empty())
}
