stet 56 sha384:658c0ceddce032c2ec93ad0d6c2df790ca35b82e3f3ce2910de0543e517042ed50e513aa28f6096ac7d51be6bb79e9c1

// All that this program may access. If its code needs more, stet check says what to add.
limits src/main.stet
  may listen on ($HOST or 127.0.0.1):($PORT or 8080)
  may connect to $SMTP
  may read $BACKUP_SENT
  // `including` lets an operator link a subfolder to another disk, which they name in MORE_DATA.
  may edit ($DATA or data) including $MORE_DATA
  // So that every change is proved to keep the rules in src/state.stet.
  nobody may use saved_state.Tx.skip_proof
  // It copies a whole table (see src/main.stet). These three use it for the library's queue of mail.
  only src/account, src/reset, src/routes may use store.Iter.values
  // These are the library's other ways to add an account. src/main.stet limits the two that are left.
  nobody may use backend.sign_up, backend.sign_up_with_code, members.sign_up, members.sign_up_by_name
  nobody may use members.sign_up_and_log_in, members.sign_up_with_identity, members.sign_up_as_guest
  nobody may use members.add_account, members.add_admin_from_env, password_reset.invite_by_hand

// The sites that the page may load from or send to. It checks each address against this as it runs (stet doc NEEDS, Pages).
limits site
  may connect to self
  // A change that went another way would stop the next seal, as if someone else had made it.
  only site/src/lot_saves may use src/lot_lines.stet, src/lots.rename, src/lots.seal

ui site/
shared share/  // Both the server and the page may import these files, so anyone can read them.
