// The picture's kinds of text. Each is measured and drawn from here, so the two can't drift apart.
import ./svg { Style }

pub const title = Style { size: 24.0, is_bold: true }
pub const totals = Style { size: 14.0, color: :muted }
pub const headline = Style { size: 16.0 }

// The name of the next fix, which is drawn smaller if it wouldn't fit on the card.
pub const card_name = Style { size: 26.0, is_bold: true }

// Names, counts and advice.
pub const body = Style { size: 13.0 }
pub const muted = Style { ..body, color: :muted }
pub const count = Style { ..muted, anchor: :end }

pub const small = Style { size: 12.0, color: :muted }
pub const caption = Style { ..small, is_bold: true }

// The slanted label under a bar.
pub const footer = Style { ..small, anchor: :end }
