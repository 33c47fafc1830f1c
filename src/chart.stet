// Sorts a gallery's visitors into the bars of a chart.
import ./gallery { Gallery }
import ./lengths { Bias, max_difference, min_difference }

const bar_width = 50
const bar_count = (max_difference - min_difference) / bar_width

pub data Bar { from: Bias, visitors: Int }

pub fn bars(gallery: Gallery) -> List<Bar> {
  List.filled_by(bar_count, at => {
    from = min_difference + at * bar_width
    through = if at == bar_count - 1 { max_difference } else { from + bar_width - 1 }
    Bar { from, visitors: gallery.count_between(from, through) }
  })
}
