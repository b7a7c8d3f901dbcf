// Find a blank, as the bench sees it: the latest sheet, and whether that's still good. The trials
// are run elsewhere, and their rows are brought here.
import ./plate { Plate }
import ./sheet { Row, Sheet }
import ./workshop { Workshop, has_steel, is_steel_of, steel_of }

// `steel` is what the sheet's trials are run on, and `number` goes up with each new sheet.
// Comparing steel is slow, so `is_steel_on_bench` is only worked out when the shop's dies have
// moved on from `die_revisions`.
pub type Search {
  pub readonly sheet: Sheet? = none,
  pub readonly number: Int = 0,
  pub readonly steel: List<Plate> = [],
  is_steel_on_bench: Bool = false,
  die_revisions: [Int; 2],
}

pub fn Search.new(shop: Workshop) -> Search { Search { die_revisions: shop.die_revisions } }

pub fn Search.is_running(self) -> Bool { @sheet is some(sheet) and sheet.is_running() }

// Whether the bench has the steel and the metal that the sheet is for.
pub fn Search.is_current(self, shop: Workshop) -> Bool {
  @is_steel_on_bench and @sheet?.alloy == shop.piece.blank.alloy
}

// It knows of every change to the shop, and no trials are running for a sheet that's out of date.
pub spec fn Search.has_followed(self, shop: Workshop) -> Bool {
  @die_revisions == shop.die_revisions
    and @is_steel_on_bench == has_steel(shop.dies, @steel)
    and if @is_running() { @is_current(shop) }
}

// Call this after anything that may have changed a die or the metal.
pub fn Search.follow(edit self, shop: Workshop) {
  proved require if @die_revisions == shop.die_revisions {
    @is_steel_on_bench == has_steel(shop.dies, @steel)
  }

  claim @has_followed(shop)

  if @die_revisions != shop.die_revisions {
    (@die_revisions, @is_steel_on_bench) = (shop.die_revisions, is_steel_of(@steel, shop.dies))
  }

  if not @is_current(shop) { @stop() }
}

pub fn Search.begin(edit self, shop: Workshop) {
  self = Search {
    sheet: Sheet(shop.piece.blank.alloy),
    number: @number + 1,
    steel: steel_of(shop.dies),
    is_steel_on_bench: true,
    die_revisions: shop.die_revisions,
  }
}

// A row may arrive after its sheet has been stopped or replaced.
pub fn Search.add_row(edit self, number: Int, row: Row) {
  claim identical(self, Search { ..old self, sheet: @sheet })

  if number == @number and edit @sheet is some(sheet) { sheet.add(row) }
}

pub fn Search.stop(edit self) {
  claim identical(self, Search { ..old self, sheet: @sheet })

  if edit @sheet is some(sheet) { sheet.stop() }
}
