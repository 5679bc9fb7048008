// The colors and symbols that the plot and its legend share.
import markup
import ./cuts { Outcome }
import ./frame { Pixel }

pub const dependable_tint = "#9bd8b3"
pub const dependable_ink = "#0d5c39"
pub const suggestion_ink = "#6b2fa0"

// Each outcome has its own shape too, for readers who can't tell the colors apart.
pub data Style { ink: Str, tint: Str, shape: Str }

pub table style(outcome: Outcome) -> Style {
  :clean      => Style { ink: "#14794c", tint: "#d3eedd", shape: "M-5 0a5 5 0 1 0 10 0a5 5 0 1 0-10 0" }
  :burred     => Style { ink: "#b57500", tint: "#fbe9bb", shape: "M0-7L6.5 4.5H-6.5Z" }
  :burned     => Style { ink: "#c0362c", tint: "#f6cdc6", shape: "M0-7L7 0L0 7L-7 0Z" }
  :unfinished => Style { ink: "#3a5fa8", tint: "#d1dcf2", shape: "M-5-5H5V5H-5Z" }
}

pub fn dashed_box(outline: Str) -> Html {
  "<path d='{outline}Z' fill='#5fbd8a' stroke='#111' stroke-width='1.5' stroke-dasharray='5 3'/>"
}

// A trial is no evidence, so its box has no fill. Nor has it the margin box's color or dashes.
pub fn hollow_box(outline: Str) -> Html {
  "<path d='{outline}Z' fill='none' stroke='{suggestion_ink}' stroke-width='2.5'/>"
}

pub fn mark(outcome: Outcome) -> Html {
  "<path d='{style(outcome).shape}' fill='{style(outcome).ink}' stroke='#fff'/>"
}

pub fn erratic_ring() -> Html {
  "<circle r='10.5' fill='none' stroke='{style(:clean).ink}' stroke-width='2'/>"
}

pub fn placed(place: Pixel, symbol: Html) -> Html {
  "<g transform='translate({place.text()})'>{symbol}</g>\n"
}

pub fn star() -> Html {
  "<path d='M0-11L2.9-4L10.5-3.4L4.7 1.5L6.5 8.9L0 4.9L-6.5 8.9L-4.7 1.5L-10.5-3.4L-2.9-4Z' fill='#111' stroke='#fff'/>"
}

pub fn badge(number: Int) -> Html {
  """
    <circle r="10" fill="#fff" stroke="{suggestion_ink}" stroke-width="2"/><text y="4" font-size="12" font-weight="bold" text-anchor="middle" fill="{suggestion_ink}">{number}</text>
    """
}
