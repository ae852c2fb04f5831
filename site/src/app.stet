import extra/panes { Pane, Panes }
import widgets/dialog
import widgets/shortcuts
import widgets/tabs
import widgets/toasts
import widgets/tooltips
import ./state/desk
import ./state/issuing
import ./state/printing
import ./state/showing { Tab }
import ./views/checks_tab { ChecksTab }
import ./views/document { Document }
import ./views/follow_tab { FollowTab }
import ./views/issue_tab { IssueTab }
import ./views/slip_form { SlipForm }
import ./views/slip_tab { SlipTab }
import ./views/top_bar { TopBar }
import ./views/welcome { Welcome }

// Undo can't bring back a plan, a record or its prints once they're replaced, so that needs a yes.
claim before desk.load(_) { dialog.confirm returned true }
claim before issuing.load(_) { dialog.confirm returned true }
claim before printing.load(_) { dialog.confirm returned true }

type Shortcut = undo | redo

const commands = [
  shortcuts.Command { id: Shortcut.undo, label: "Undo", keys: "mod+z" },
  shortcuts.Command { id: Shortcut.redo, label: "Redo", keys: "mod+shift+z" },
]

const layout = [Pane { label: "Plan", least: 480 }, Pane { label: "Preview", least: 480 }]

view Page() {
  var listener = shortcuts.Listener()

  <div
    on.keydown={match @listener.press(event, commands) {
      some(:undo) => desk.step_back()
      some(:redo) => desk.step_forward()
      none => {}
    }}
  >
    <div class="app">
      <TopBar/>
      if desk.is_unreadable {
        <p class="alert danger" role="alert">
          "The plan that was saved in this browser can't be read."
        </p>
      }
      if issuing.is_unreadable {
        <p class="alert danger" role="alert">
          "The saved record of issued slips can't be read, so every slip counts as not issued."
        </p>
      }
      <main>
        if desk.is_unreadable {
          <WaysToGoOn/>
        } else if showing.is_narrow {
          <Workbench/>
        } else {
          <Panes panes={layout}>
            view pane(index) {
              if index == 0 { <Document/> } else { <Workbench/> }
            }
          </Panes>
        }
      </main>
      <Welcome/>
      <toasts.ToastList/>
      <tooltips.Tooltips/>
      <dialog.ConfirmDialog/>
    </div>
    <div class="printout">
      for who in printing.on_paper key Int(who) { <SlipForm slip={issuing.slip_of(who)}/> }
    </div>
  </div>
}

view WaysToGoOn() {
  <div class="empty">
    <h2>"There's no plan to show"</h2>
    <p>
      "From the File menu, you can open a saved copy, start a blank plan or load the sample walk."
    </p>
    <p>
      "The saved plan and its record of issued slips stay as they are until you agree to replace them."
    </p>
  </div>
}

view Workbench() {
  <div class="workbench">
    <tabs.Tabs
      id="views"
      class="view-tabs"
      aria-label="Views"
      items={showing.tabs}
      selected={showing.tab}
      on.select={showing.show_tab(value)}
    >
      view label(tab) { <TabLabel tab={tab}/> }
    </tabs.Tabs>
    <tabs.Panel id="views" class="panel panel-{showing.tab.name}" key={showing.tab.name}>
      match showing.tab {
        :plan => <Document/>
        :slip => <SlipTab/>
        :follow => <FollowTab/>
        :checks => <ChecksTab/>
        :issue => <IssueTab/>
      }
    </tabs.Panel>
  </div>
}

view TabLabel(tab: Tab) {
  count = match tab {
    :checks => desk.problem_count
    :issue => issuing.stack.size
    :plan | :slip | :follow => 0
  }

  {tab.label}
  if count > 0 {
    " "
    <span class="badge" class.danger={tab == :checks}>{count}</span>
  }
}
