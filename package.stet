stet 55 sha384:26ddffcae810c9e652173bd82c143449b901fbec22662ef3d37be99e9c436ea6b13803723d2f2c6d0cbd96cded67af8a

// All that this program may access. If its code needs more, stet check says what to add.
limits src/main.stet
  may listen on ($HOST or 127.0.0.1):($PORT or 8080)
  may read $BACKUP_SENT
  // `including` lets an operator link a subfolder to another disk, which they name in MORE_DATA.
  may edit ($DATA or data) including $MORE_DATA
  // The proofs about exports rest on every change keeping to src/history.stet.
  nobody may use saved_state.Tx.skip_proof
  // They also rest on each step of an export being taken by its own route, and by nothing else.
  only src/export_routes, src/guarantees may use src/staging.save, src/download.mark_sent, src/download.file
  only src/download may use src/delivery.after_sending
  only src/response may use src/delivery.after_answer, src/delivery.after_forgetting, src/delivery.Delivery.record
