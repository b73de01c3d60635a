// Flags, as the flags screen and a service's screen list them.
import widgets/relative_time { RelativeTime }
import ../../src/flags { ClosedFlag, Flag, OpenFlag }
import ./flag_forms { CloseFlagDialog }

pub view OpenFlags(flags: [OpenFlag], is_coordinator: Bool) {
  <ul class="list flags" tabindex="-1">
    for open in flags { <OpenRow open={open} is_coordinator={is_coordinator}/> }
  </ul>
}

view OpenRow(open: OpenFlag, is_coordinator: Bool) {
  var is_closing = false

  <li>
    <div>
      <Subject flag={open.flag}/>
      if open.note is some(note) { <p class="typed">{note}</p> }
      <small>
        "Flagged by {open.flag.raised_by}, " <RelativeTime at={open.flag.raised_at} is_past={true}/>
      </small>
    </div>
    <div class="row">
      if open.may_withdraw {
        <button class="ghost small" on.click={await Server.flags.withdraw(open.id)}>
          "Withdraw"
        </button>
      }
      if is_coordinator {
        <a class="button ghost small" href="/services/{open.flag.service_id}/edit">"Edit entry"</a>
        <button class="small" on.click={@is_closing = true}>"Close…"</button>
      }
    </div>
    if @is_closing {
      <CloseFlagDialog open={open} on.close={@is_closing = false}/>
    }
  </li>
}

pub view ClosedFlags(flags: [ClosedFlag]) {
  <ul class="list flags">
    for closed in flags {
      <li>
        <div>
          <Subject flag={closed.flag}/>
          if not closed.reply.is_blank() { <p class="typed">{closed.reply}</p> }
          <small>
            "Flagged by {closed.flag.raised_by}. Closed by {closed.closed_by}, "
            <RelativeTime at={closed.closed_at} is_past={true}/>
          </small>
        </div>
        <span class="badge" class.success={closed.finding is :corrected}>
          {closed.finding.label}
        </span>
      </li>
    }
  </ul>
}

view Subject(flag: Flag) {
  <strong>
    <a href="/services/{flag.service_id}">{flag.service_name}</a> ": {flag.problem.label}"
  </strong>
}
