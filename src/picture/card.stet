// The white card that each chart is drawn on.
import markup
import ./lettering { fitted }

pub const padding = 16.0

// The white space between a card's elements in the SVG's text. Both look the same, and there are
// two only so that a description goes on giving the same file, byte for byte.
pub table Indentation | between: Str | before_title: Str | after_title: Str {
  nested              | "\n  "       | ""                | ""
  flush               | "\n"         | "\n  "            | "\n"
}

pub fn draw(title: Str, content: Html, width: F64, height: F64, indentation: Indentation) -> Html {
  paper: Html = """
    <rect width="{width}" height="{height}" rx="8" fill="#fff"/>
    """

  words = fitted(title, 18.0, width - 2.0 * padding)
  (before, after) = (indentation.before_title, indentation.after_title)
  heading: Html = """
    <g transform="translate({padding} 29)" font-weight="bold">{before}{words}{after}</g>
    """

  "{paper}{indentation.between}{heading}{indentation.between}{content}"
}
