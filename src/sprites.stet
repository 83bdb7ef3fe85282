// What each thing in the hold looks like. Each has its own shape, so the game works without color.
import extra/tui { Style }
import ./grid { Direction }
import ./hold { Body, Kind }
import ./palette

pub const width = 4
pub const height = 2

pub type Sprite = [Text; height]

// The letter that names a piece of cargo, in the hold and in the preview. The deckhand's is @.
pub fn tag(index: Size) -> Char { Char(u8(Int('@') + index)) }

pub fn of_body(body: Body, index: Size, down: Direction?) -> Sprite {
  match body.kind {
    :deckhand => deckhand(down, if body.is_broken() { "xx" } else { "()" })
    :eggs => [shells(body), "╘{tag(index)}═╛"]
    :box => ["┌──┐", "└{tag(index)}─┘"]
    :crate => ["▛▀▀▜", "▙{tag(index)}▄▟"]
  }
}

pub fn style_of(kind: Kind) -> Style {
  number: u8 = match kind {
    :deckhand => 123
    :eggs => 230
    :box => 180
    :crate => 208
  }

  Style { ..palette.strong, color: :numbered(number) }
}

// Her feet point toward whatever is the floor.
fn deckhand(down: Direction?, head: Str) -> Sprite {
  match down {
    some(:down) => ["╭{head}╮", " /\\ "]
    some(:up) => [" \\/ ", "╰{head}╯"]
    some(:left) => [" ╷  ", ">┼{head}"]
    some(:right) => ["  ╷ ", "{head}┼<"]
    none => ["╰{head}╯", " )) "]
  }
}

fn shells(eggs: Body) -> Text {
  if eggs.is_broken() { "~*~*" } else { "%".repeat(eggs.damage).pad_end(width, '0') }
}
