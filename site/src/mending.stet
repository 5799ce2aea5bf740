// The controls with which the author changes one of her items without dragging it.
import unicode
import widgets/combobox { Combobox }
import ./offers { Offer, Search }
import ./pacing { Pace }
import ./parts { Dot }
import ./plugin { Item, Relation, Request }
import ./reports { owner_name, quoted }
import ./session
import ./surveyor

// Dropping a row where it already is changes nothing, so this offers what such a drop would derive.
pub view Advice(item: Item) {
  var found: Offer? = none

  live is_failing = surveyor.surveyed.has_failing_request(item.id)
  live is_wanted =
    not surveyor.is_busy and (@is_failing or not surveyor.surveyed.swaps_of(item.id).is_empty())

  task look_for_offer {
    restart on session.scene, surveyor.surveyed.tally, @is_wanted

    @found = none
    if not @is_wanted { return }
    var search = Search(item.id, session.scene, surveyor.surveyed), pace = Pace {}
    while search.try_next() is some(step) {
      match step {
        :working(items) => await pace.count(items)
        :harmful | :unhelpful => continue
        :ready(offer) => {
          @found = offer
          return
        }
      }
    }
  }

  if @found is some(offer) {
    <div class="advice">
      if @is_failing {
        <p>"Its requests fail in some setups. A drop in this same spot would ask for:"</p>
      } else {
        <p>
          "It changes places in some setups. These requests would keep one order in all of them:"
        </p>
      }
      <ul>
        for changed in offer.changes() key changed.id {
          <li>
            <h4>{changed.label}</h4>
            for position, request in changed.place key position { <code>{request.text()}</code> }
            if changed.place.is_empty() { <p>"No requests."</p> }
          </li>
        }
      </ul>
      <button class="small primary" on.click={session.take_offer(item.id, offer)}>
        "Use these"
      </button>
    </div>
  }
}

pub view RequestAdder(item: Item) {
  var relation = Relation.after
  var query = ""

  live matches = session.known.flat_map(one => one.items).filter(other => {
    other.id != item.id
      and (@relation != :inside or other.kind == :menu)
      and unicode.lower("{other.label} {other.id}").contains(unicode.lower(@query.trim()))
  })

  fn add(anchor: Item) {
    session.add_request(item.id, Request { relation: @relation, anchor: anchor.id })
    @query = ""
  }

  <div class="adder">
    <select aria-label="Kind of request" value={edit @relation}>
      for choice in Relation.all { <option value={choice.name}>{choice.name}</option> }
    </select>
    <Combobox
      aria-label="Add a request"
      placeholder="Add a request…"
      text={@query}
      options={@matches}
      mode={:auto_highlight}
      no_options="No item matches."
      on.input={@query = value}
      on.pick={add(value)}
    >
      view row(other) {
        <span><Dot of={other.id}/>" {other.label} "<small class="muted">{other.id}</small></span>
      }
    </Combobox>
  </div>
}

pub view LetterPicker(item: Item, rivals: Map<Char, Item>) {
  <div class="keys">
    for letter in plugin.letters_in(item.label) key "{letter}" {
      <button
        class.taken={rivals.has(letter)}
        aria-label={letter_label(letter, rivals)}
        aria-pressed={item.letter == letter}
        data-tip={about_letter(letter, rivals)}
        on.click={session.set_letter(item.id, letter)}
      >
        "{letter}"
      </button>
    }
    <button aria-pressed={item.letter is none} on.click={session.set_letter(item.id, none)}>
      "None"
    </button>
  </div>
  <p class="hint" role="status">
    if item.letter is some(letter) { {about_letter(letter, rivals)} } else { "No key picks it." }
  </p>
}

fn letter_label(letter: Char, rivals: Map<Char, Item>) -> Text {
  if surveyor.is_busy { return "{letter}" }
  if rivals.has(letter) { "{letter}, taken" } else { "{letter}, free" }
}

fn about_letter(letter: Char, rivals: Map<Char, Item>) -> Text {
  if surveyor.is_busy { return "Trying {letter} in every setup…" }
  rival = rivals.get(letter) else return "{letter} is free in every setup."
  "{letter} is taken by {quoted(rival)}, from {owner_name(rival.id, session.known)}."
}
