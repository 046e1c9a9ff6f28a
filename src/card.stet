// The layout that the cards share. A card is what's between the header and the footer.
import extra/term_ui as ui

pub const margin = 2

// With fewer rows than this, a card can't spare any for blank lines.
const min_height_for_gaps = 18

// Centers a card from top to bottom, and passes it the columns and rows that it may use.
pub fn frame(margins: Size = margin, contents: fn(Size, Size)) {
  ui.column(height: :fill, padding: (margins, 0), () => ui.with_size((width, height) => {
    ui.spacer()
    contents(width, height)
    ui.spacer()
  }))
}

pub fn has_gaps(height: Int) -> Bool { height >= min_height_for_gaps }

// Puts a blank line between the parts, if the card's height allows it.
pub fn stack(height: Int, parts: fn()) {
  ui.column(gap: if has_gaps(height) { 1 } else { 0 }, parts)
}
