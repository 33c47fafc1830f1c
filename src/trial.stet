// One trial, which shows two lines, one above the other.
import ./lengths { Figure, Pair }
import ./plan { Purpose }

pub type Place = top | bottom

// Trials are numbered from 1.
pub data Trial { number: Int, purpose: Purpose, top: Figure, pair: Pair }

pub fn Trial.figure_at(self, place: Place) -> Figure {
  claim (result == @top) == (place is :top)

  if place is :top { @top } else { @top.other() }
}
