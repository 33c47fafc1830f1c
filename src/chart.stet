// Sorts a gallery's visitors into the bars of a chart.
import ./gallery { Gallery }
import ./lengths { Bias, max_difference, min_difference }

const bar_width = 50
const bar_count = (max_difference - min_difference) / bar_width

pub data Bar { from: Bias, visitors: Int }

pub fn bars(gallery: Gallery) -> List<Bar> {
  claim result.size == 24
  claim every at, bar in result {
    bar.from == -400 + 50 * at
      and bar.visitors
        == gallery.visitors_between(bar.from, if at == 23 { 800 } else { bar.from + 49 })
  }

  // Nobody is left out of the chart, or shown twice.
  claim result.sum(bar => bar.visitors) == gallery.visitors()

  var made = List<Bar>()
  for at in 0..bar_count {
    invariant made.sum(bar => bar.visitors)
      == gallery.visitors_between(-400, if at == 24 { 800 } else { -401 + 50 * at })

    from = min_difference + at * bar_width
    through = if at == bar_count - 1 { max_difference } else { from + bar_width - 1 }
    made.push(Bar { from, visitors: gallery.count_between(from, through) })
  }

  made
}
