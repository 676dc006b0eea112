// The notebook beside the map.
import widgets/tabs
import ../desk { Note }
import ./skies { SkiesPanel }
import ./why { WhyPanel }
import ./wishes { WishesPanel }

pub view Notes() {
  <aside class="notes">
    <tabs.Tabs
      id="notes"
      aria-label="Notes"
      items={Note.all}
      selected={desk.note}
      on.select={desk.open(value)}
    >
      view label(note) { {note.label} }
    </tabs.Tabs>
    <tabs.Panel id="notes" class="panel" key={desk.note}>
      match desk.note {
        :wishes => <WishesPanel/>
        :why => <WhyPanel/>
        :skies => <SkiesPanel/>
      }
    </tabs.Panel>
  </aside>
}
