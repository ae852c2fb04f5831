// One volunteer's slip, as it looks on the screen and on paper.
import icons { Icon }
import ../changes { Mark, Marked }
import ../register { Slip }
import ../wording { Kind, Line, Part }

pub view SlipForm(slip: Slip) {
  <article class="slip" class.revised={slip.revision > 1}>
    <div class="sheet">
      <header>
        <div class="corner">
          for i, entry in lines_in(slip, :corner) key i {
            <Flagged mark={entry.mark}><Number line={entry.line}/></Flagged>
          }
        </div>
        <div class="titles">
          for i, entry in lines_in(slip, :head) key i {
            <Flagged mark={entry.mark}>
              <span class="head-{entry.line.kind.name}">{entry.line.text}</span>
            </Flagged>
          }
        </div>
        <Stamp revision={slip.revision}/>
      </header>
      <RuledBox title="Your day" lines={lines_in(slip, :day)}/>
      <RuledBox title="Where to stand" lines={lines_in(slip, :places)}/>
      <RuledBox title="Instructions" lines={lines_in(slip, :notes)}/>
    </div>
    <Stub slip={slip}/>
  </article>
}

fn lines_in(slip: Slip, part: Part) -> List<Marked> {
  slip.lines.filter(entry => entry.line.kind.part == part)
}

fn todays_line(slip: Slip, kind: Kind) -> Line? {
  slip.lines.first_where(entry => entry.line.kind == kind and entry.mark != :struck)?.line
}

view Number(line: Line) {
  <b class="number">"{line.label} {line.text} "</b>
}

view Stamp(revision: Int) {
  <p class="stamp">
    <b>"Revision {revision}"</b>
    <small>
      if revision == 1 { "First issue" } else { "Destroy earlier slips" }
    </small>
  </p>
}

view RuledBox(title: Str, lines: [Marked]) {
  if lines.is_empty() { return }
  <section class="box box-{lines[0].line.kind.part.name}">
    <h3 class="caption">{title}</h3>
    for i, entry in lines key i { <RuledLine entry={entry}/> }
  </section>
}

view RuledLine(entry: Marked) {
  line = entry.line

  <Flagged mark={entry.mark}>
    if line.time != "" { <b class="time">"{line.time} "</b> }
    <span class="label">"{line.label} "</span>
    <span class="words">
      // Each part has its own `dir`, or a name in Arabic or Hebrew would turn the phone around.
      <span dir="ltr">{line.text}</span>
      if line.partner != "" {
        " " <b dir="ltr" class.vacant={line.partner == wording.nobody_yet}>{line.partner}</b>
      }
      if line.phone != "" { " " <small dir="ltr">{line.phone}</small> }
    </span>
  </Flagged>
}

// A flag is a word in the margin, so that it survives a black and white printer.
view Flagged(mark: Mark, children: view()) {
  <div class="line line-{mark.name}">
    match mark {
      :same => {}
      :added => <span class="flag">"New "</span>
      :struck => <span class="flag">"Was "</span>
    }
    children()
  </div>
}

view Stub(slip: Slip) {
  <footer class="stub">
    <p class="caption tear">
      <Icon name={icons.scissors}/>"Sign, tear off and give to the coordinator"
    </p>
    <div class="stub-boxes">
      <div>
        <p class="stub-name">
          if todays_line(slip, :number) is some(line) { <Number line={line}/> }
          if todays_line(slip, :name) is some(line) { <b class="name">"{line.text} "</b> }
          <span class="caption">"Rev. {slip.revision}"</span>
        </p>
        for i, entry in lines_in(slip, :stub) key i { <RuledLine entry={entry}/> }
      </div>
      <p class="caption signature">"Signed"</p>
    </div>
  </footer>
}
