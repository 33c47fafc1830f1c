// Words each reply, without its last newline.
import ./gallery { Gallery }
import ./lengths { as_percent, Bias }

pub fn statistics(gallery: Gallery) -> Text {
  "GALLERY visitors={gallery.visitors()} median={percent_or_none(gallery.median())}"
}

fn percent_or_none(bias: Bias?) -> Text { as_percent(bias else return "none") }
