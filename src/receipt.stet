// What a kiosk learns from a save, and then tells its visitor.
import ./gallery { Comparison }
import ./group { Name }

// Whether a change is on disk. One that fails may still have reached it.
pub type Saved = yes | no | unknown

// Where a bias stands among everyone, and among the visitor's own group if that's still open.
pub data Standing { earlier: Comparison, peers: Peers? }
pub data Peers { group: Name, earlier: Comparison }

// A visitor's standing, and whether they're now in the gallery.
pub data Entry { standing: Standing, counted: Saved }
