// What each key means.
import extra/tui { Key, Mods }
import ./app { Command }

pub table command(key: Key, mods: Mods) -> Command? {
  :up or :char('k')     | :plain           => :step(:north)
  :down or :char('j')   | :plain           => :step(:south)
  :left or :char('h')   | :plain           => :step(:west)
  :right or :char('l')  | :plain           => :step(:east)
  :up or :char('K')     | :plain or :shift => :stride(:north)
  :down or :char('J')   | :plain or :shift => :stride(:south)
  :left or :char('H')   | :plain or :shift => :stride(:west)
  :right or :char('L')  | :plain or :shift => :stride(:east)
  :char('1')            | :plain           => :travel(:medieval)
  :char('2')            | :plain           => :travel(:tudor)
  :char('3')            | :plain           => :travel(:stuart)
  :char('4')            | :plain           => :travel(:georgian)
  :enter or :char(' ')  | :plain           => :act
  :escape or :backspace | :plain           => :back
  :char('u')            | :plain           => :undo
  :char('s')            | :plain           => :satchel
  :char('n')            | :plain           => :notebook
  :char('a')            | :plain           => :follow(0)
  :char('b')            | :plain           => :follow(1)
  :char('c')            | :plain           => :follow(2)
  :char('d')            | :plain           => :follow(3)
  :char('e')            | :plain           => :follow(4)
  :char('f')            | :plain           => :follow(5)
  :char('r')            | :plain           => :report
  :char('p')            | :plain           => :petitions
  :char('x')            | :plain           => :start_over
  :char('?')            | :plain           => :orders
  :char('y')            | :plain           => :yes
  :char('q')            | :plain           => :quit
  else                                     => none
}

// Only Enter and Space act and only u undoes, so no other key can move an object or file the
// report.
claim every key: Key, mods: Mods {
  (command(key, mods) is some(:act)) == (key is :enter | :char(' ') and mods is :plain)
    and (command(key, mods) is some(:undo)) == (key is :char('u') and mods is :plain)
}

// Only q and y can end a patrol.
claim every key: Key, mods: Mods {
  (command(key, mods) is some(:quit)) == (key is :char('q') and mods is :plain)
    and (command(key, mods) is some(:yes)) == (key is :char('y') and mods is :plain)
}

// Ctrl-C, Ctrl-Z and the like are left to the terminal.
claim every key: Key, mods: Mods {
  if mods.has_ctrl { command(key, mods) is none }
}
