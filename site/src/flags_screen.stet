// The entries that proved wrong, and what became of them.
import widgets/tabs
import ../../src/account
import ../../src/flags
import ./flag_lists { ClosedFlags, OpenFlags }
import ./layout { Shell }

type Stage = open | closed

view FlagsScreen(edit show: Stage = :open) at "/flags" in Shell {
  live open = await Server.flags.open()
  live closed = await Server.flags.recently_closed()
  live is_coordinator = await Server.account.is_coordinator()

  <title>"Flags"</title>
  <header>
    <hgroup>
      <h1>"Flags"</h1>
      <p>"Entries that proved wrong. Each shows a warning until a coordinator closes its flag."</p>
    </hgroup>
  </header>
  <tabs.Tabs
    id="stages"
    aria-label="Flags"
    items={Stage.all}
    selected={@show}
    on.select={@show = value}
  >
    view label(stage) {
      if stage is :open { "Open ({@open.size})" } else { "Recently closed" }
    }
  </tabs.Tabs>
  <tabs.Panel id="stages">
    match @show {
      :open if @open.is_empty() => <p class="empty">
        "Nothing is waiting. To flag an entry, open its service."
      </p>
      :open => <OpenFlags flags={@open} is_coordinator={@is_coordinator}/>
      :closed if @closed.is_empty() => <p class="empty">"No flag has been closed yet."</p>
      :closed => <ClosedFlags flags={@closed}/>
    }
  </tabs.Panel>
}
