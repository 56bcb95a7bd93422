// The state of the interface, and what each key does to it.
import extra/tui { Key }
import ./game { Game }
import ./grid { Direction }
import ./town { Action }
import ./words

pub type Mode = walking | leaving | gone

pub data App { game: Game, mode: Mode = :walking, message: Text = "" }

pub fn App.new() -> App { App { game: Game.new() } }

table direction_of(key: Key) -> Direction? {
  :up or :char('w')    => :north
  :down or :char('s')  => :south
  :left or :char('a')  => :west
  :right or :char('d') => :east
  else                 => none
}

pub fn App.press(edit self, key: Key) {
  @message.clear()
  match @mode {
    :walking => @press_while_walking(key)
    :leaving => @mode = if key is :char('y') { :gone } else { :walking }
    :gone => {}
  }
}

fn App.press_while_walking(edit self, key: Key) {
  if direction_of(key) is some(direction) { return @attempt(:step(direction)) }
  match key {
    :char('q') => @mode = :leaving
    else => {}
  }
}

fn App.attempt(edit self, action: Action) {
  @game.play(action) catch reason { @message = words.refusal(reason) }
}
