stet 56 sha384:658c0ceddce032c2ec93ad0d6c2df790ca35b82e3f3ce2910de0543e517042ed50e513aa28f6096ac7d51be6bb79e9c1

// All that this program may access. If its code needs more, stet check says what to add.
limits src/main.stet
  may listen on ($HOST or 127.0.0.1):($PORT or 8080)
  may connect to $SMTP
  may read $BACKUP_SENT
  // `including` lets an operator link a subfolder to another disk, which they name in MORE_DATA.
  may edit ($DATA or data) including $MORE_DATA
  // No change gets out of the rules' proofs.
  nobody may use saved_state.Tx.skip_proof

// The sites that the page may load from or send to. It checks each address against this as it runs (stet doc NEEDS, Pages).
limits site
  may connect to self

  // A guest's answers stay in site/desk/. Other code may draw its two views, and can't look inside.
  only site/desk/ may use site/desk/ except site/desk/conversation.Conversation, site/desk/slip.Slip

  // The desk can't hand anything to the rest of the page. What it may use there changes no var.
  only site/src/ may use site/ except site/desk/, site/src/clock.stet, site/src/words.stet, site/src/service_facts.stet
  only site/src/ may use site/src/clock.stet except site/src/clock.now, site/src/clock.today
  only site/src/ may use site/src/words.stet except site/src/words.phrase, site/src/words.phrases
  only site/src/ may use site/src/service_facts.stet except site/src/service_facts.Facts, site/src/service_facts.KindIcon, site/src/service_facts.SampleBadge, site/src/service_facts.Warnings
  only site/src/, src/, share/ may use share/ except share/schedule.stet
  only site/src/ may use toasts.show

  // Nor can it send or store anything itself, even from a task that's outside its views.
  only site/src/ may use network, Storage, Log, Nav, Clipboard, Dom.load, Dom.link

  // Nor may the code that's told which slip is open link anywhere, or change the address.
  only site/src/app, site/src/directory_screen, site/src/flag_lists, site/src/layout, site/src/questions_screen, site/src/reset_screens, site/src/samples_notice, site/src/service_editor, site/src/service_screen, site/src/sign_in may use Nav, Dom.link

  // Nothing uses the browser's own API to read the screen, talk to another tab or set a cookie.
  nobody may use Page, Messages, Cookies

ui site/
shared share/  // Both the server and the page may import these files, so anyone can read them.
