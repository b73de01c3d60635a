// Offers samples while the directory is empty, and warns of them while they're in it.
import calls
import widgets/dialog
import ../../share/service { Service }
import ../../src/samples

pub view SamplesNotice(services: [Service], is_coordinator: Bool) {
  live samples = Map.of(services.filter(it => it.is_sample), it => (it.id, it.details))
  live decision = calls.deciding_on(@samples)

  fn delete() {
    title: Text = "Delete {@samples.size.with_noun("sample", "samples")}?"
    detail = "That includes any that have been edited. The questions stay."
    if await dialog.confirm(title, detail: detail, accept: "Delete", is_destructive: true) {
      await Server.samples.delete(@decision.seen)
    }
  }

  if not @samples.is_empty() {
    <div class="notice unprinted">
      <p>
        "Services marked “Sample” are made up, for practice. "
        if @samples.size < services.size {
          "They're being left out of Find help, now that there's a real service."
        } else {
          "Don't send a guest to one."
        }
      </p>
      if is_coordinator {
        <button class="small" on.click={await delete()}>"Delete the samples"</button>
      }
    </div>
  } else if services.is_empty() and is_coordinator {
    <div class="notice">
      <p>
        "The directory is empty. "
        <a href="/services/new">"Add a service"</a>
        ", or try it with made-up ones."
      </p>
      <button class="small" on.click={await Server.samples.load()}>"Load samples"</button>
    </div>
  } else if services.is_empty() {
    <div class="notice">
      <p>"The directory is empty. Ask a coordinator to add some services."</p>
    </div>
  }
}
