// The plan, as one document that's edited where it's read.
import ../plan { Heading }
import ../state/desk
import ../state/edits
import ./controls { LineField, ProseField }
import ./posts { Posts }
import ./things { Things }
import ./volunteers { Volunteers }

table Chapter | title: Str {
  posts       | "Posts and shifts"
  things      | "Things that travel"
  volunteers  | "Volunteers"
}

pub view Document() {
  <div class="document">
    <nav aria-label="Contents">
      <button class="ghost small" on.click={Window.scroll_to("heading")}>"Event"</button>
      for chapter in Chapter.all {
        <button class="ghost small" on.click={Window.scroll_to("chapter-{chapter.name}")}>
          {chapter.title}
        </button>
      }
    </nav>
    <div class="pages">
      <EventHeading heading={desk.plan.heading}/>
      for chapter in Chapter.all {
        <section id="chapter-{chapter.name}">
          <h2 class="caption">{chapter.title}</h2>
          match chapter {
            :posts => <Posts/>
            :things => <Things/>
            :volunteers => <Volunteers/>
          }
        </section>
      }
    </div>
  </div>
}

view EventHeading(heading: Heading) {
  <section id="heading">
    <LineField
      id="event-name"
      class="title event-title"
      aria-label="Name of the event"
      placeholder="Name your event"
      text={heading.title}
      on.write={edits.type_heading(Heading { ..heading, title: value })}
    />
    <ProseField
      caption="Date"
      placeholder="When is it?"
      text={heading.date}
      on.write={edits.type_heading(Heading { ..heading, date: value })}
    />
    <ProseField
      caption="Everyone"
      placeholder="What should every slip say?"
      text={heading.briefing}
      on.write={edits.type_heading(Heading { ..heading, briefing: value })}
    />
    <ProseField
      caption="Any trouble"
      placeholder="Whom should they ring?"
      text={heading.contact}
      on.write={edits.type_heading(Heading { ..heading, contact: value })}
    />
  </section>
}
