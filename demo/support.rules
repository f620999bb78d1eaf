# Rules for a small support desk.

list negation = "not", "no", "never", "don't", "didn't", "isn't", "wasn't"
list wanting = "want", "need", "like", "request"
list refund = "refund", "money back", "reimbursement"
list service = "site", "app", "server", "dashboard"

category billing {
  category refund priority 1 {
    match refund within 4 after wanting unless within 5 after negation weight 3
    veto "refund policy"
  }

  category dispute {
    match ("charged" or "billed") within 3 of "twice" unless within 2 after negation weight 2
    match "bank" and "chargeback" weight 5
  }

  exclusive refund, dispute
}

category outage {
  match ("down" or "not loading") within 3 after service unless within 2 after negation
  veto "scheduled maintenance"
}

# A weak clue isn't enough alone, since anyone might ask about a price or mention a competitor.
category leaving minimum 3 {
  match ("cancel" or "close") within 2 before "account" unless within 3 after negation weight 3
  match "too expensive" weight 2
  match "competitor"
}

# In a mail, only what the sender has just written counts.
skip quoted, signature
