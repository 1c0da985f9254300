// The player's three switches. Each holds for every nest, and flipping one is no move.
import storage

pub var is_noting = false
pub var is_list_open = true

// Only this one outlasts a reload. It has its own slot, so that flipping it never rewrites the
// marks.
live saved = storage.slot("honeypot-tunnels-show-what-fits", false)

pub live shows_what_fits = @saved.value

pub fn toggle_noting() { @is_noting = not @is_noting }

pub fn toggle_list() { @is_list_open = not @is_list_open }

pub fn open_list() { @is_list_open = true }

pub fn show_what_fits(is_on: Bool) { @saved.set(is_on) }
