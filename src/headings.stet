// Tells the marked table from another that lines up with it, such as one that has the same lots
// with their freight where the price was. Only their headings differ.
import ./lines { Line }
import ./titles { Grid, Title }

// How a heading compares with the marked one. It's `partial` if it only lacks some of that, as it
// does while it's being drawn or erased, and `topless` if that may have scrolled off the screen. An
// `unrelated` one has none of the same titles.
pub type Likeness = same | partial | topless | different | unrelated

// The heading is in the screen's rows from `top` up to `end`, and lacks `missing` lines.
pub data Comparison { likeness: Likeness, top: Int, end: Int, missing: Int }

// A `familiar` line has one of the marked heading's titles. A `full` one is a heading by itself,
// and a `caption` can only add to one.
pub type Role = familiar | full | caption

// One line of a heading, with a title for each column.
type Tier = List<Title>

pub type Heading { grid: Grid, tiers: List<Tier> }

// Finds the heading above the `chosen` row, or else the first that's above another of the `rows`.
pub fn Heading.find(screen: [Line], rows: [Int], chosen: Int, grid: Grid) -> Heading? {
  for tried in [grid, grid.tight()] {
    if main_row(screen, rows, chosen, tried) is some(row) {
      return Heading.around(screen, row, tried)
    }
  }

  none
}

fn Heading.around(screen: [Line], main: Int, grid: Grid) -> Heading? {
  first = try grid.titles(screen[main])
  var heading = Heading { grid: grid.under(first), tiers: [first] }
  for line in reverse screen[..main] {
    tier = heading.grid.titles_unless_message(line) else break
    if not (heading.goes_on_up(tier) or (grid.is_plain(tier) and heading.shared(tier) == 0)) {
      break
    }

    heading.tiers.insert(0, tier)
  }

  for line in screen[main + 1..] {
    tier = heading.grid.titles_unless_message(line) else break
    if not heading.goes_on_down(tier) { break }
    heading.tiers.push(tier)
  }

  heading
}

fn main_row(screen: [Line], rows: [Int], chosen: Int, grid: Grid) -> Int? {
  tiers = screen[..rows[rows.size - 1]].map(line => grid.titles_unless_message(line))
  full = tiers.map(tier => tier is some(found) and grid.is_full(found))
  nearest = full.first_items(chosen).find_last_where(is_full => is_full) else full.find(true)
  if nearest is some(row) {
    // Of a heading's lines, the one with the most titles best shows which column each is over.
    near = [row, row - 1, row + 1].filter(at => full.get(at) == true)
    return near.max_by(at => (titles.count(tiers[at] else panic("it's full")), at == row))
  }

  // If there's such a line between the rows too, each lot takes two lines.
  last = try tiers.find_last_where(tier => tier is some(found) and grid.is_nearly_full(found))
  if last < rows[0] { last } else { none }
}

pub fn Heading.height(self) -> Int { @tiers.size }

// A full line that repeats a title is the heading of another table, which has no rows.
fn Heading.goes_on_up(self, above: Tier) -> Bool {
  @lines_up_with(above) and not (@grid.is_full(above) and @shared(above) > 0)
}

fn Heading.goes_on_down(self, below: Tier) -> Bool {
  @lines_up_with(below) or @grid.is_plain(below)
}

// Whether the line is more of this heading, and not a screen's title or a supplier's name.
fn Heading.lines_up_with(self, tier: Tier) -> Bool {
  @grid.names_value(tier)
    and (@grid.is_full(tier) or tier.all(title => title.word?.has_digit() != true))
    and tier.all(title => {
      title.word is none
        or @grid.columns.any(column => title.is_flush_with(column))
        or @tiers.any(own => own.any(other => title.is_in_line_with(other)))
    })
}

// How many of the line's titles this heading has, in the same columns.
fn Heading.shared(self, tier: Tier) -> Int {
  List
    .filled_by(tier.size, column => column)
    .count(column => @tiers.any(own => tier[column].is_named_as(own[column])))
}

fn Heading.tier(self, line: Line) -> Tier? {
  tier = try @grid.titles(line)
  is_mostly_own = 2 * @shared(tier) > titles.count(tier)
  if is_mostly_own or not @grid.is_message(line, tier) { tier } else { none }
}

// Returns none if the line can't be one of a heading's.
pub fn Heading.role(self, line: Line) -> Role? {
  tier = try @tier(line)
  if @shared(tier) > 0 { :familiar } else if @grid.is_plain(tier) { :full } else { :caption }
}

fn Heading.is_related(self, tier: Tier) -> Bool { @shared(tier) > 0 and titles.count(tier) > 1 }

// Returns none unless the line in the screen's `row` shows that there's a heading there. `line_in`
// returns none for a row that's off the screen.
pub fn Heading.compare(self, row: Int, line_in: fn(Int) -> Line?) -> Comparison? {
  first = try @tier(try line_in(row))
  if not (@is_related(first) or @grid.is_plain(first)) { return none }

  var drawn: List<Tier> = [first], top = row
  while line_in(top - 1) is some(line) and @tier(line) is some(tier) {
    drawn.insert(0, tier)
    top -= 1
  }

  while line_in(top + drawn.size) is some(line) and @tier(line) is some(tier) { drawn.push(tier) }

  likeness = @likeness(drawn, is_at_top: top == 0)
  missing = if likeness is :partial { max(@tiers.size - drawn.size, 0) } else { 0 }
  Comparison { likeness, top, end: top + drawn.size, missing }
}

// `drawn` has a heading's lines, and may have others around them.
fn Heading.likeness(self, drawn: [Tier], is_at_top: Bool) -> Likeness {
  for start in 0..drawn.size {
    is_first = start == 0 or not @goes_on_up(drawn[start - 1])
    if is_first and @is_just(drawn[start..], @tiers) { return :same }
  }

  for gone in 1..@tiers.size {
    if is_at_top and @is_just(drawn, @tiers[gone..]) { return :topless }
  }

  related = drawn.filter(tier => @is_related(tier) or @grid.is_plain(tier) or @lines_up_with(tier))
  if not related.any(tier => @is_related(tier)) { return :unrelated }

  is_partial = related.size <= @tiers.size
    and related.all(
      tier => @tiers.any(
        own => @grid.marked.columns().all(column => tier[column].may_remain_of(own[column]))
      )
    )
  if is_partial { :partial } else { :different }
}

// Whether the lines begin with these of the heading's own, and have no more of a heading after
// them.
fn Heading.is_just(self, drawn: [Tier], own: [Tier]) -> Bool {
  for at, tier in own {
    other = drawn.get(at) else return false
    if not @grid.marked.columns().all(column => tier[column].may_be(other[column])) { return false }
  }

  not (drawn.get(own.size) is some(below) and @goes_on_down(below))
}
