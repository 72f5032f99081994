stet 55 sha384:26ddffcae810c9e652173bd82c143449b901fbec22662ef3d37be99e9c436ea6b13803723d2f2c6d0cbd96cded67af8a

// All that this program may access.
limits src/main.stet
  may listen on ($HOST or 127.0.0.1):($PORT or 8080)
  may read $BACKUP_SENT
  // `including` lets an operator link a subfolder to another disk, which they name in MORE_DATA.
  may edit ($DATA or data) including $MORE_DATA
  // True sizes reach a player only through a gauge or the overnight report. history.stet only
  // compares them, for the rule in state.stet.
  only src/overnight, src/history may use src/dimension.Dimension.true_size
  only src/overnight, src/history may use src/dimension.Dimension.size_before_cuts
  only src/state may use src/history.stet
  // A gauge or the overnight test runs only as part of a move. secrecy.stet is only proofs.
  only src/parts may use src/dimension.Dimension.measure
  only src/game may use src/parts.Part.measure, src/overnight.test_hinge, src/overnight.test_part
  only src/state, src/secrecy may use src/game.Game.play
  // The join code's text stays in one module.
  only src/join_code may use settings.Secret.expose
  // Of these, only sign_up_by_name makes an account. Another that did would skip the join code.
  nobody may use server/members except members.sign_up_by_name, members.login_in, members.log_in_by_name, members.log_out, members.identify_caller, members.delete_account, members.on_removed
  // No change is let off the proofs in `State.rules`.
  nobody may use saved_state.Tx.skip_proof
