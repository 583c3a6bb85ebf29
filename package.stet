stet 55 sha384:26ddffcae810c9e652173bd82c143449b901fbec22662ef3d37be99e9c436ea6b13803723d2f2c6d0cbd96cded67af8a

// All that this program may access. If its code needs more, stet check says what to add.
limits src/main.stet
  may listen on ($HOST or 127.0.0.1):($PORT or 8080)
  may read $BACKUP_SENT
  // `including` lets an operator link a subfolder to another disk, which they name in MORE_DATA.
  may edit ($DATA or data) including $MORE_DATA
  only src/access may use src/files.Files.read_part
  only src/access, src/space may use src/files.Files.get, src/files.Files.get_or_404
  only src/uploads may use src/files.Files.append
  only src/intake may use src/files.Files.finish_upload, src/intake.finish
  only src/offers may use src/files.Files.find_content
  only src/offers, src/privacy may use src/files.Files.copy_part
  only src/retention may use src/files.Files.set_policy, src/files.Files.retire
  only src/space may use src/files.Files.predict_deletion, src/files.Files.usage, src/files.Files.held_bytes
  only src/pins may use src/files.Files.pin, src/files.Files.unpin, src/access.file_of_team
  // Another way to remove or demote an account could leave no administrator.
  only src/accounts may use members.remove_account
  nobody may use members.delete_account, members.set_role, members.disable
  nobody may use saved_state.Tx.skip_proof
