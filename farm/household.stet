// What a household carries from one week to the next.

import ./field { Field }
import ./herd { Herd }
import ./store { Store }
import ./units { Money }

// The whole state of a game. It's plain data, so the caller can save it, or keep it for undo.
pub data Household { store: Store, herd: Herd, cash: Money = 0, fields: List<Field> = [] }
