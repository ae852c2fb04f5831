// The plan's chapter on posts and their shifts.
import ../plan { Post, PostId }
import ../state/desk
import ../state/edits
import ./controls { AddButton, LineField, ProseField, RemoveButton }
import ./shift_row { ShiftRow }

pub view Posts() {
  if desk.plan.posts.is_empty() {
    <p class="muted">"A post is a place where someone stands, or where things change hands."</p>
  }
  for id, post in desk.plan.posts key Int(id) { <PostEntry id={id} post={post}/> }
  <AddButton on.click={edits.add_post()}>"Add a post"</AddButton>
}

view PostEntry(id: PostId, post: Post) {
  live name = desk.plan.post_name(id)
  live shifts = desk.plan.shifts.filter((_, shift) => shift.post == id)

  <div class="entry" role="group" aria-label={@name}>
    <div class="entry-title">
      <LineField
        id="post-{Int(id)}"
        class="title"
        aria-label="Name of {@name}"
        placeholder="Name this post"
        text={post.name}
        on.write={edits.type_post(id, Post { ..post, name: value })}
      />
      <RemoveButton label="Remove {@name}" on.click={edits.remove_post(id)}/>
    </div>
    <ProseField
      caption="Stand at"
      aria-label="Where to stand at {@name}"
      placeholder="Where exactly?"
      text={post.spot}
      on.write={edits.type_post(id, Post { ..post, spot: value })}
    />
    <ProseField
      caption="Instructions"
      aria-label="Instructions for {@name}"
      placeholder="What should they do here?"
      text={post.instructions}
      on.write={edits.type_post(id, Post { ..post, instructions: value })}
    />
    for shift in @shifts.keys() key Int(shift) {
      <ShiftRow id={shift} shift={@shifts[shift]} name={desk.shift_names[shift]}/>
    }
    <AddButton aria-label="Add a shift at {@name}" on.click={edits.add_shift(id)}>
      "Add a shift"
    </AddButton>
  </div>
}
