// The values that a repair gives one part's fields, with and without rounding.
import ./engine/cells { Cell, Draft }

pub type Filling {
  // What the user is shown.
  pub readonly rounded: Draft,
  // The draft as it would be with no places. Offers and choices are decided from this, so that they
  // take just the work that they would with no places.
  pub readonly exact: Draft,
}
  // Only the open fields are rounded.
  claim @rounded.is_like(@exact)

pub fn Filling.unrounded(take draft: Draft) -> Filling {
  claim result.rounded == old draft and result.exact == old draft

  Filling { rounded: draft, exact: draft }
}

pub fn unrounded_fillings(take drafts: List<Draft>) -> List<Filling> {
  claim rounded_drafts(result) == old drafts and exact_drafts(result) == old drafts

  var fillings = List<Filling>()
  for draft in take drafts { fillings.push(Filling.unrounded(draft)) }
  fillings
}

pub fn Filling.round_to(edit self, take cells: List<Cell>) {
  proved require @exact.allows(cells)

  claim @rounded.cells == old cells and @exact == old @exact

  @rounded.cells = cells
}

pub fn Filling.is_open(self, position: Size) -> Bool { @rounded.is_free[position] }

pub spec fn rounded_drafts(fillings: [Filling]) -> [Draft] {
  fillings.map(filling => filling.rounded)
}

pub spec fn exact_drafts(fillings: [Filling]) -> [Draft] { fillings.map(filling => filling.exact) }
