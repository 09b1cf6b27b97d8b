// How a line is split into words, and where its comment starts.
import ./player { Player }
import ./playing { transcript }
import ./script { Mistake, words_of }

expect words_of("  pick\tann  IMG#4  # the veil") == ["pick", "ann", "IMG#4"]
expect words_of("# nothing but a comment") == []

test "a number can be part of a photo's name, or of a comment" {
  script = """
    devices studio ann
    #1 the first evening
    pick ann IMG#12
    pick ann IMG#13 # 13 is #1 so far
    pick ann veil #best
    unpick ann IMG#12 #
    send ann studio #1
    deliver 1
    """
  expect transcript(script) == """
    ann picks IMG#12 (ann:1)
    ann picks IMG#13 (ann:2)
    ann picks veil (ann:3)
    ann unpicks IMG#12 (ann:4)
    ann sends message 1 to studio, with 2 picks and 1 tombstone
    message 1 reaches studio
      studio gains IMG#13
      studio gains veil
    """
}

type Blank = space | tab | several

fn Blank.text(self) -> Str {
  match self {
    :space => " "
    :tab => "\t"
    :several => " \t  "
  }
}

// Made of what a name, a number or a comment can be made of, and of digits from other scripts.
type Piece = Int where 0 <= it < 10
const pieces: List<Text> = ["#", "#", "#", "0", "7", "9", "/", ":", "IMG", "٣"]

fn text_of(chosen: [Piece]) -> Text { chosen.map(at => pieces[at]).join("") }

test "a pick or a removal is of the whole name that was typed, or is refused" (
  name: List<Piece>,
  next: (Piece, List<Piece>),
  blank: Blank,
) {
  verb = each("pick", "unpick")

  // The name begins with letters, so that it's never empty or a comment.
  photo = "IMG{text_of(name)}"
  word = pieces[next.0] + text_of(next.1)
  var player = Player.new()
  for line in ["devices ann", "pick ann {photo}"] { _ = player.play(line) }

  line = [verb, "ann", photo, word, each("", "#1", "# more")].join(blank.text())
  if any digit in 0..10 { word.starts_with("#{digit}") } {
    expect player.play(line) fails Mistake {
      message: "a photo's name is one word, so {word} can't follow {photo}",
    }
  } else if word.starts_with("#") {
    expect player.play(line) == ["ann {verb}s {photo} (ann:2)"]
  } else {
    expect player.play(line) fails Mistake { message: "expected {verb} DEVICE PHOTO" }
  }
}
