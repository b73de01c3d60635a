// One service's entry.
import calls
import locale
import router
import widgets/dialog
import widgets/toasts
import ../../share/service { Service }
import ../../src/account
import ../../src/flags
import ../../src/questions
import ../../src/services
import ./flag_forms { FlagButton }
import ./flag_lists { OpenFlags }
import ./fullness { Fullness }
import ./layout { Shell }
import ./service_facts { Facts, SampleBadge }

view ServiceScreen(id: Text) at "/services/{id}" in Shell {
  live service = await Server.services.one(id)
  live listed = await Server.questions.list()
  live is_coordinator = await Server.account.is_coordinator()
  live open_flags = await Server.flags.open()
  live details = @service.details
  live its_flags = @open_flags.filter(open => open.flag.service_id == id)

  <title>{@details.name}</title>
  <header>
    <hgroup>
      <h1>
        {@details.name} if @service.is_sample { <SampleBadge/> }
      </h1>
      <p>
        "{@details.kind.label} · Checked by {@service.checked_by} on {locale.moment_date(@service.checked_at)}"
      </p>
    </hgroup>
    if @is_coordinator { <CoordinatorButtons service={@service}/> }
  </header>
  <Fullness service={@service}/>
  <div class="card"><Facts details={@details} questions={@listed}/></div>
  <section>
    <header>
      <h2>"Open flags"</h2>
      <FlagButton service={@service} first_line=""/>
    </header>
    if @its_flags.is_empty() {
      <p class="muted">"There are none. If this entry proves wrong, flag it for a coordinator."</p>
    } else {
      <OpenFlags flags={@its_flags} is_coordinator={@is_coordinator}/>
    }
  </section>
}

view CoordinatorButtons(service: Service) {
  live decision = calls.deciding_on(service.details)

  fn confirm() {
    await Server.services.confirm(service.id, @decision.seen)
    toasts.show("Marked as checked today.", kind: :success)
  }

  fn delete() {
    title: Text = "Delete {service.details.name}?"
    detail = "This can't be undone. If it's only closed for a while, edit it and give the date."
    if await dialog.confirm(title, detail: detail, accept: "Delete", is_destructive: true) {
      await Server.services.delete(service.id, @decision.seen)
      router.replace("/services")
    }
  }

  <div class="row">
    <button class="ghost" on.click={await delete()}>"Delete service"</button>
    <button on.click={await confirm()}>"It's still right"</button>
    <a class="button primary" href="/services/{service.id}/edit">"Edit"</a>
  </div>
}
