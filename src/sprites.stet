// What each thing in the hold looks like. Each has its own shape, so the game works without color.
import ./grid { Direction }
import ./hold { Body, Tile }

pub const width = 4
pub const height = 2

pub type Sprite = [Text; height]

// A hatch is filled with this. In a mark, it stands just where a hatch shows through.
pub const hatch = "░"
const hatch_row = hatch.repeat(width)

// The letter that names a piece of cargo, in the hold and in the preview. The deckhand's is @.
pub fn tag(index: Size) -> Char { Char(u8(Int('@') + index)) }

// What the panel and the warnings call a thing.
pub fn name(body: Body, index: Size) -> Text {
  if body.kind is :deckhand { "you" } else { "{body.kind} {tag(index)}" }
}

pub fn of_body(body: Body, index: Size, down: Direction?) -> Sprite {
  match body.kind {
    :deckhand => deckhand(down, if body.is_broken() { "xx" } else { "()" })
    :eggs => [shells(body), "╘{tag(index)}═╛"]
    :box => ["┌──┐", "└{tag(index)}─┘"]
    :crate => ["▛▀▀▜", "▙{tag(index)}▄▟"]
  }
}

// An open cell shows the way that things fall there.
pub fn of_tile(tile: Tile, down: Direction?) -> Sprite {
  match tile {
    :open => [" {down.map(arrow) else "·"}  ", "    "]
    :bulkhead => ["████", "████"]
    :ladder => ["├──┤", "├──┤"]
    :hatch => [hatch_row, hatch_row]
  }
}

pub table arrow(direction: Direction) -> Str {
  :up    => "↑"
  :down  => "↓"
  :left  => "←"
  :right => "→"
}

// The preview's mark in an empty cell. A hatch shows in place of its left side.
pub fn outline(index: Size, damage: Size, is_on_hatch: Bool) -> Sprite {
  number = "{damage}".pad_start(2)
  if is_on_hatch {
    ["{hatch}{hatch}{tag(index)}╮", "{hatch}{number.replace(" ", hatch)}╯"]
  } else {
    ["╭ {tag(index)}╮", "╰{number}╯"]
  }
}

// The preview's mark in one row, for a cell that's occupied. A hatch shows in place of its corners.
pub fn label(index: Size, damage: Size, is_on_hatch: Bool) -> Text {
  (left, right) = if is_on_hatch { (hatch, hatch) } else { ("╭", "╮") }
  "{if damage < 10 { left } else { "" }}{tag(index)}{damage}{right}"
}

// The deckhand in one row, to go under a label. There's no preview once she's knocked out.
pub fn head_row(down: Direction?) -> Text {
  deckhand(down, "()")[if down is none | some(:down) { 0 } else { 1 }]
}

// This stands in for the lighter wall, on a terminal that has no shades.
pub const sideways_sign = "↔"

// The sign takes the bottom left corner, which is clear of arrows, trails, tags and damage.
pub fn with_sideways_sign(sprite: Sprite) -> Sprite {
  [sprite[0], sideways_sign + sprite[1].char_list()[1..].map(char => "{char}").join("")]
}

pub table trail(way: Direction) -> Str {
  :up    => "▲▲"
  :down  => "▼▼"
  :left  => "◄◄"
  :right => "►►"
}

// Her feet point toward whatever is the floor.
fn deckhand(down: Direction?, head: Str) -> Sprite {
  match down {
    some(:down) => ["╭{head}╮", " /\\ "]
    some(:up) => [" \\/ ", "╰{head}╯"]
    some(:left) => [" ╷  ", ">┼{head}"]
    some(:right) => ["  ╷ ", "{head}┼<"]
    none => ["╰{head}╯", " )) "]
  }
}

fn shells(eggs: Body) -> Text {
  if eggs.is_broken() { "~*~*" } else { "%".repeat(eggs.damage).pad_end(width, '0') }
}
