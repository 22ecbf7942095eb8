// The designs of links that have been opened, until the player next changes the saved designs.
//
// Links can open in several tabs at once, or before what a crash took has been put back, and a text
// that's saved then can be overwritten. So each link is an empty file, whose key holds its design.
import browser
import json { Json }
import page
import storage
import ./rules/link
import ./rules/own_design { OwnDesign }
import ./saved_designs

const prefix = "courtyard-links/"

// Links that open together can have the same turn, and their ids then put them in order.
data Arrival { turn: Int, id: Text, own: OwnDesign }

var arrivals: List<Arrival> = []

// A file may not be removed before its tab closes, so a link is struck off here. This is saved at
// once, and outlasts a crash together with the designs.
data Settled { ids: List<Text> = [] }
Settled is Json
live settled = storage.slot("courtyard-settled-links", Settled {}, area: :unsent)

live waiting = @arrivals.filter(arrival => not @settled.value.ids.has(arrival.id))
pub live designs = @waiting.map(arrival => arrival.own)

fn Arrival.key(self) -> Text { "{prefix}{@turn}/{@id}/{link.write(@own)}" }

fn Arrival.at(key: Str) -> Arrival? {
  [_, turn, id, design] = key.split('/').list() else return none
  Arrival { turn: try turn.to_int(), id, own: try link.read(design) }
}

fn read_files() {
  files = await Storage.files(prefix) else return
  @arrivals = files.filter_map(((key, _)) => Arrival.at(key)).sorted_by(arrival => arrival.turn)
}

pub fn read_settled() { @settled.read_again() }

task open_inbox {
  await read_files()
  await remove_settled_files()
}

live other_tabs = storage.watch(prefix, on.outside_change: hear_of_links())
pub live is_reading = hear_of_links.running

// A link that has gone has joined the designs' text, which a tab that was frozen hasn't heard of.
action hear_of_links() {
  restart if running

  await read_files()
  saved_designs.read_again()
}

// Returns true once it's on disk, or false if the browser refuses it.
pub fn add(own: OwnDesign) -> Bool {
  await read_files()
  arrival = Arrival { turn: 1 + (@arrivals.last()?.turn else 0), id: page.uuid(), own }
  is_saved = await Storage.set_file(arrival.key(), File([""], "link"))
  await read_files()
  is_saved
}

pub fn settle() {
  ids = @waiting.map(arrival => arrival.id)
  if not ids.is_empty() { @settled.change(it => it.ids.extend(ids)) }
}

fn remove_settled_files() {
  keys =
    @arrivals.filter(arrival => @settled.value.ids.has(arrival.id)).map(arrival => arrival.key())
  for key in keys { _ = await Storage.set_file(key, none) }
}
