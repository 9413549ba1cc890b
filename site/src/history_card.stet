// A day's notes and changes, with the newest first.
import widgets/relative_time { RelativeTime }
import ../../src/history
import ../../src/history { Recent, ShownEntry, ShownPay }
import ./marks { Difference, Pay }

pub view HistoryCard(day_id: Text, recent: Recent, on.more) {
  <section class="card stack" aria-label="Notes and history">
    <h2>"Notes and history"</h2>
    <form
      class="note-form"
      on.submit={
        await Server.history.add_note(day_id, form)
        form.reset()
      }
    >
      <div>
        <textarea
          name="note"
          aria-label="Note"
          placeholder="A note for everyone"
          required
        ></textarea>
      </div>
      <button>"Leave note"</button>
    </form>
    <ol class="history">
      for entry in recent.entries { <EntryRow entry={entry}/> }
    </ol>
    if recent.has_more {
      <button class="link" on.click={on.more()}>"Show earlier"</button>
    }
  </section>
}

view EntryRow(entry: ShownEntry) {
  <li>
    <p><strong>{entry.author}</strong> " {entry.action}"</p>
    <RelativeTime at={entry.at} is_past={true} class="when"/>
    if not entry.details.is_empty() { <p class="detail">{entry.details.join(" · ")}</p> }
    if entry.pay is some(pay) { <PayChanges pay={pay}/> }
  </li>
}

view PayChanges(pay: ShownPay) {
  match pay {
    :earlier_unknown => <p class="detail">"The earlier pay isn't known"</p>
    :changes(changes) if changes.is_empty() => <p class="detail">"No change in pay"</p>
    :changes(changes) => {
      for change in changes {
        <p class="detail">
          "{change.shearer}: "
          <Pay amount={change.now}/>
          ", was "
          <Pay amount={change.was}/>
          " "
          <span class="difference">"(" <Difference amount={change.difference}/> ")"</span>
        </p>
      }
    }
  }
}
