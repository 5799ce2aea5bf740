// Why the selected item is where it is.
import icons { Icon }
import ./heading { Heading }
import ./mending { Advice, LetterPicker, RequestAdder }
import ./parts { Dot }
import ./plugin { Item, Request }
import ./problems { Cards, Explanation, When }
import ./reports { Report, owner_name }
import ./session
import ./survey
import ./surveyor

pub view Inspector() {
  if session.selected_index is some(index) {
    item = session.menus.items[index]
    <Details key={item.id} item={item} landed={survey.landing(index, session.menus)}/>
  } else {
    <p class="empty">"Pick any item in the menus to see why it lands where it does."</p>
  }
}

view Details(item: Item, landed: Str) {
  live swaps = surveyor.swaps.filter(trouble => trouble.report.is_about(item.id))

  <div class="inspector">
    <header>
      <Heading item={item}/>
      <p class="hint"><Dot of={item.id}/>" {owner_name(item.id, session.known)} · {item.id}"</p>
      <p class="landing">"Lands in {landed}."</p>
    </header>
    <section aria-label="Requests">
      <h3>"Requests"</h3>
      if item.place.is_empty() {
        <p class="hint">
          "It makes none."
          if session.is_mine(item.id) { " Drag it into a menu, and they'll be written for you." }
        </p>
      }
      <ul class="requests" tabindex="-1">
        for position, request in item.place key position {
          <RequestLine item={item} request={request}/>
        }
      </ul>
      if session.is_mine(item.id) {
        <RequestAdder item={item}/>
        <Advice item={item}/>
      }
    </section>
    if not @swaps.is_empty() {
      <section aria-label="Swaps">
        <h3>"Swaps"</h3>
        <Cards troubles={@swaps}/>
      </section>
    }
    if surveyor.surveyed.fates.get(item.id) is some(fate) {
      if item.kind != :divider {
        <section aria-label="Keyboard letter">
          <h3>"Keyboard letter"</h3>
          <LetterPicker item={item} rivals={fate.rivals}/>
        </section>
      }
      <section aria-label="Across all setups">
        <h3>"Across all setups"</h3>
        <ul class="landings">
          for landing, chosen in fate.landings key landing {
            <li>{landing} <When chosen={chosen} subject={landing}/></li>
          }
        </ul>
      </section>
      <button class="ghost small danger delete" on.click={session.delete_item(item.id)}>
        <Icon name={icons.trash_2}/>"Delete this item"
      </button>
    }
  </div>
}

view RequestLine(item: Item, request: Request) {
  refusal: read Report? =
    session.all_reports.first_where(one => one.is_about(item.id) and one.request == request)

  <li>
    <div class="request">
      <code>{request.text()}</code>
      match refusal {
        none => <span class="badge success">"honored"</span>
        some(report) if report.is_harmless => <span class="badge">"spare"</span>
        some(_) => <span class="badge danger">"refused"</span>
      }
      if session.is_mine(item.id) {
        <button
          class="ghost icon small"
          aria-label="Remove {request.text()}"
          on.click={session.remove_request(item.id, request)}
        >
          <Icon name={icons.x}/>
        </button>
      }
    </div>
    if refusal is some(report) { <Explanation report={report}/> }
  </li>
}
