// What she has on the table, leaving out how far it has been pushed.
import ./dye { Stencil }
import ./order { Order }
import ./recipes { Recipe }
import ./setup { Setup }
import ./sheet { Sheet }

// Where the packing and the die came from.
pub type Source = recipe(Recipe) | stencil(Stencil) | own

// A setup, with the last sheet that was worked out before it. This is what's saved.
pub data Design { setup: Setup, sheet: Sheet? }

// What Undo and Redo go back to.
pub data Draft { design: Design, source: Source, order: Order? }
