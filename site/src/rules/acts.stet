// The program for the evening. Each act begins as a routine that works, and its roses are hung
// along the path of that routine, so there's always a way to catch them.
import ./drop { Drop, Pull }
import ./ribbon { Perch, Ribbon }
import ./tricks { Showpiece }
import ./vector { Vector }
import ./wrap { Wrap }

pub type Scene = garden | sea | dusk | night

// The moves are in the order that she performs them, which is the reverse of the winding.
pub data Routine { perch: Perch, pull: Pull, moves: List<Wrap> }

pub fn Routine.drop(self, roses: [Vector] = []) -> Drop {
  Drop(Ribbon.wound_with(@perch, @moves.reversed()), @pull, roses: roses)
}

// Where she is at each of these percentages of her time on the way down.
pub fn Routine.places_at(self, percentages: [Int]) -> List<Vector> {
  path = @drop().path()
  percentages.map(percent => path[(path.size - 1) * percent / 100].place)
}

pub data Act {
  title: Text,
  advice: Text,
  scene: Scene,
  showpiece: Showpiece,
  answer: Routine,
  roses: List<Vector>,
}

fn routine(perch: Perch, pull: Pull, moves: [Wrap]) -> Routine { Routine { perch, pull, moves } }

fn act(
  title: Str,
  advice: Str,
  scene: Scene,
  showpiece: Showpiece,
  answer: Routine,
  rose_percentages: [Int],
) -> Act {
  Act { title, advice, scene, showpiece, answer, roses: answer.places_at(rose_percentages) }
}

pub const program: List<Act> = [
  act(
    "First Steps",
    "Wind on enough ribbon to bring her toes down to the gold band. Then drag her aside, and let go.",
    :garden,
    :windmill,
    routine(2200, -50, [:waist, :arms, :arms, :arms, :waist, :arms]),
    [46, 82],
  ),
  act(
    "The Slow Waltz",
    "Narrow wraps spin her hard and lower her gently, so she has time to swing.",
    :garden,
    :spinning_top,
    routine(2600, 60, [
      :knees, :knees, :waist, :waist, :waist, :waist, :knees, :waist, :knees, :waist,
    ]),
    [23, 54, 81],
  ),
  act(
    "Last On, First Off",
    "The wrap that goes on last comes off first. Wind the end of a trick before its beginning.",
    :sea,
    :funnel,
    routine(2200, -55, [:arms, :arms, :arms, :knees, :waist, :waist, :waist]),
    [33, 59, 85],
  ),
  act(
    "The Turn of the Tide",
    "A hitch sends her back the way she came. It does the most when she's moving fast.",
    :sea,
    :switchback,
    routine(2400, -55, [:knees, :waist, :waist, :knees, :hitch, :knees, :waist, :arms, :knees]),
    [31, 54, 72],
  ),
  act(
    "Hold Your Breath",
    "A slipknot stops her fall for a moment, while she swings on.",
    :dusk,
    :hummingbird,
    routine(2200, 55, [:waist, :waist, :knot, :waist, :arms, :knees, :knees, :knees, :knees]),
    [24, 42, 67, 86],
  ),
  act(
    "The Wallflower",
    "All the roses are on one side. Two hitches can keep her there.",
    :dusk,
    :boomerang,
    routine(2400, 65, [:knees, :waist, :waist, :knees, :hitch, :waist, :arms, :hitch, :arms]),
    [35, 57, 72],
  ),
  act(
    "By Moonlight",
    "Turn her back early, and let a slipknot carry her across.",
    :night,
    :blossom,
    routine(2000, -65, [:waist, :knees, :arms, :hitch, :waist, :knees, :knees, :knot, :arms]),
    [27, 39, 59, 81],
  ),
  act(
    "The Grand Finale",
    "There are five roses, and it will take everything that she knows.",
    :night,
    :second_thought,
    routine(2000, 65, [:knees, :knees, :knot, :hitch, :waist, :knot, :arms, :waist, :waist, :arms]),
    [18, 40, 53, 72, 87],
  ),
]
