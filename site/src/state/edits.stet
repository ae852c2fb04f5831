// The edits that the plan's buttons make. Each is one step for Undo.
import widgets/toasts
import ../plan { Post, PostId }
import ./desk

pub fn add_post() {
  desk.change("adding a post", it => it.add_post(Post {}))
  if desk.plan.posts.keys().last() is some(id) { Window.focus("post-{Int(id)}") }
}

pub fn remove_post(id: PostId) {
  name = desk.plan.post_name(id)
  desk.change("removing {name}", it => _ = it.remove_post(id))
  if desk.plan.posts.has(id) {
    toasts.show("Things change hands at {name}. Move those handovers first.", kind: :warning)
  }
}
