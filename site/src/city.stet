// The city's corners and streets, which are read from a plan when the page is built.
// Places are in paces, with x running right and y running down the hill toward the bay.

// An `o` is a corner. Trucks can use the roads (- / \) and the bridges (=), but not the stairs (:).
const plan: List<Text> = [
  `                            o---o        `,
  `                          /     : \      `,
  `        o---o           o---o   o---o    `,
  `      /     : \       / :     \     :    `,
  `    o---o---o   o===o   o---o---o---o    `,
  `    :     /   /       \     :         \  `,
  `    o---o---o---o   o---o---o   o---o---o`,
  `  /     :     /     :         \       / :`,
  `o---o---o---o---o===o---o---o   o---o---o`,
  `:     \         :     /     : /     :    `,
  `o---o---o---o---o   o---o---o---o---o---o`,
  `  \     :     \       \         :     /  `,
  `o---o---o---o---o===o---o---o---o---o---o`,
]

// The corners' names, in the order that they're read from the plan.
const names = """
  Tèt Mòn, Bèl Vi,
  Lakwa, Fò Jak, Bwa Pen, Nwaj, Lakansyèl, Zetwal,
  Kajou, Tamaren, Sitwon, Kaskad, Sous, Kafe, Kakawo, Vaniy, Kanèl,
  Zaboka, Mango, Papay, Gwayav, Banbou, Jalouzi, Lekòl, Kolibri, Toutrèl, Ti Zwazo,
  Mapou, Kenèp, Grenadya, Tanbou, Moulen, Larivyè, Legliz, Klòch, Bèlè, Lalin, Solèy,
  Kokoye, Anana, Bannann, Kasav, Pistach, Choublak, Flanbwayan, Lapè, Lespwa, Lakou, Kalbas,
  Lanbi, Pechè, Kannòt, Waf, Anbouchi, Ladwàn, Bòdmè, Lakay, Sab Blan, Koray, Limyè
  """

pub const width = 1920
pub const height = 1080

// On the plan, corners are four characters apart across, and two lines apart down.
const plan_step = 4
const column_spacing = 170
const row_spacing = 104
const first_column_x = 110
const waterfront_y = 880

pub data Corner { name: Text, x: Int, y: Int }

pub const corners: List<Corner> = read_corners()
pub const corner_count = corners.size
pub type CornerId = Int where 0 <= it < corner_count

pub type Surface = road | bridge | stairs

// A road or a bridge runs from left to right, and stairs run from top to bottom.
pub data Street { from: CornerId, to: CornerId, surface: Surface, length: Int }

pub const streets: List<Street> = read_streets()
pub const street_count = streets.size
pub type StreetId = Int where 0 <= it < street_count

// The streets that meet at each corner.
pub const exits: List<List<StreetId>> = List.filled_by(corner_count, corner => find_exits(corner))

pub fn Street.touches(self, corner: CornerId) -> Bool { @from == corner or @to == corner }

pub fn Street.other_end(self, corner: CornerId) -> CornerId {
  if @from == corner { @to } else { @from }
}

pub fn street_between(a: CornerId, b: CornerId) -> StreetId? {
  claim if result is some(street) { streets[street].touches(a) and streets[street].touches(b) }

  exits[a].first_where(street => streets[street].touches(a) and streets[street].other_end(a) == b)
}

pub fn name_of(corner: CornerId) -> Str { corners[corner].name }

pub fn corner_named(name: Str) -> CornerId {
  corners.find_where(corner => corner.name == name) else panic("no corner is called {name}")
}

// The square of the distance as the crow flies, which stays a whole number.
pub fn squared_distance(a: CornerId, b: CornerId) -> Int {
  claim result == (corners[a].x - corners[b].x).pow(2) + (corners[a].y - corners[b].y).pow(2)

  (across, down) = (corners[a].x - corners[b].x, corners[a].y - corners[b].y)
  across * across + down * down
}

// How far the ground lifts a street above its row. The rows arch over both hills and sag into the
// ravine between them, and the waterfront is level.
pub fn rise(x: F32, y: F32) -> F32 {
  altitude = min((F32(waterfront_y) - y) / 300, 1)
  altitude * (((x - 340) / 170).cos() * 20 + (x / 83).sin() * 5)
}

// ## Reading the plan

// A character's place on the plan.
data Cell { line: Int, column: Int }

fn cells_with(is_wanted: fn(u8) -> Bool) -> List<Cell> {
  var cells = List<Cell>()
  for line, text in plan {
    for column, mark in text.bytes {
      if is_wanted(mark) { cells.push(Cell { line, column }) }
    }
  }

  cells
}

fn read_corners() -> List<Corner> {
  corner_names = names.split(',').list()
  cells = cells_with(mark => mark == 'o')
  List.filled_by(cells.size, id => {
    Cell { line, column } = cells[id]

    // Each corner is nudged off its column, so that the city doesn't look like a grid.
    x = first_column_x + column / plan_step * column_spacing + id * 37 % 31 - 15
    level = waterfront_y - (plan.size - 1 - line) / 2 * row_spacing
    y = level - rise(F32(x), F32(level)).to_int_clamped(-99, 99)
    Corner { name: corner_names[id].trim(), x, y }
  })
}

fn read_streets() -> List<Street> {
  corner_cells = cells_with(mark => mark == 'o')
  cells_with(mark => mark is not 'o' | ' ').filter_map(cell => {
    // Each street is read once, at its middle.
    mark = plan[cell.line][cell.column]
    if cell.column % 2 == 1 { return none }
    (down, across) = half_span(mark)
    from = corner_cells.find(Cell { line: cell.line - down, column: cell.column - across })
    to = corner_cells.find(Cell { line: cell.line + down, column: cell.column + across })
    street(from else panic("a street has no start"), to else panic("a street has no end"), mark)
  })
}

// How many lines down and columns across it is from a street's middle to its end.
table half_span(mark: u8) -> (Int, Int) {
  ':'  => (1, 0)
  '/'  => (-1, 2)
  '\\' => (1, 2)
  else => (0, 2)
}

fn street(from: CornerId, to: CornerId, mark: u8) -> Street {
  surface: Surface = match mark {
    ':' => :stairs
    '=' => :bridge
    else => :road
  }

  // A flight of stairs takes longer than a road of the same length.
  span = F64(squared_distance(from, to)).sqrt().to_int_clamped(1, width)
  Street { from, to, surface, length: if surface == :stairs { span * 3 / 2 } else { span } }
}

fn find_exits(corner: CornerId) -> List<StreetId> {
  var found = List<StreetId>()
  for id, street in streets {
    if street.touches(corner) { found.push(id) }
  }

  found
}
