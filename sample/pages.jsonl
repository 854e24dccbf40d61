{"article": "api/charges", "version": "1.0", "title": "Charges API", "text": "Create a charge to take a payment from a card. Refund a charge by its id."}
{"article": "api/errors", "version": "1.0", "title": "Error codes", "text": "A 402 means that the card was declined. A 429 means too many requests."}
{"article": "guides/disputes", "version": "1.0", "title": "Disputes", "text": "A cardholder may dispute a payment. Send evidence within seven days."}
{"article": "guides/payouts", "version": "1.0", "title": "Payouts", "text": "Your balance is paid to your bank account each week."}
{"article": "guides/refunds", "version": "1.0", "title": "Refund a payment", "text": "Refund the whole charge to the card that paid."}
{"article": "guides/testing", "version": "1.0", "title": "Test cards", "text": "In test mode, the card 4242 4242 4242 4242 always succeeds."}
{"article": "api/charges", "version": "1.1", "title": "Charges API", "text": "Create a charge to take a payment from a card. Refund a charge by its id."}
{"article": "api/errors", "version": "1.1", "title": "Error codes", "text": "A 402 means that the card was declined. A 429 means too many requests."}
{"article": "api/idempotency", "version": "1.1", "title": "Idempotent requests", "text": "Send an Idempotency-Key header, so that you can retry a request without a second charge."}
{"article": "guides/disputes", "version": "1.1", "title": "Disputes", "text": "A cardholder may dispute a payment. Send evidence within seven days."}
{"article": "guides/payouts", "version": "1.1", "title": "Payouts", "text": "Your balance is paid to your bank account each week."}
{"article": "guides/refunds", "version": "1.1", "title": "Refund a payment", "text": "Refund the whole charge to the card that paid."}
{"article": "guides/testing", "version": "1.1", "title": "Test cards", "text": "In test mode, the card 4242 4242 4242 4242 always succeeds."}
{"article": "api/charges", "version": "1.2", "title": "Charges API", "text": "Create a charge to take a payment from a card. Refund a charge by its id."}
{"article": "api/errors", "version": "1.2", "title": "Error codes", "text": "A 402 means that the card was declined. A 429 means too many requests."}
{"article": "api/idempotency", "version": "1.2", "title": "Idempotent requests", "text": "Send an Idempotency-Key header, so that you can retry a request without a second charge."}
{"article": "guides/disputes", "version": "1.2", "title": "Disputes", "text": "A cardholder may dispute a payment. Send evidence within seven days."}
{"article": "guides/payouts", "version": "1.2", "title": "Payouts", "text": "Your balance is paid to your bank account each week."}
{"article": "guides/refunds", "version": "1.2", "title": "Refund a payment", "text": "Refund the whole charge to the card that paid."}
{"article": "guides/testing", "version": "1.2", "title": "Test cards", "text": "In test mode, the card 4242 4242 4242 4242 always succeeds."}
{"article": "guides/webhooks", "version": "1.2", "title": "Receive a webhook", "text": "We post each event to your webhook endpoint, and retry for an hour."}
{"article": "api/charges", "version": "2.0", "title": "Charges API", "text": "Charges are deprecated. Use a payment_intent to take a card payment."}
{"article": "api/errors", "version": "2.0", "title": "Error codes", "text": "A 402 means that the card was declined. A 429 means too many requests."}
{"article": "api/idempotency", "version": "2.0", "title": "Idempotent requests", "text": "Send an Idempotency-Key header, so that you can retry a request without a second charge."}
{"article": "api/payment-intents", "version": "2.0", "title": "Payment intents", "text": "A payment_intent follows one payment from checkout to capture."}
{"article": "guides/disputes", "version": "2.0", "title": "Disputes", "text": "A cardholder may dispute a payment. Send evidence within seven days. You can't refund a disputed payment."}
{"article": "guides/payouts", "version": "2.0", "title": "Payouts", "text": "Your balance is paid to your bank account each week."}
{"article": "guides/refunds", "version": "2.0", "title": "Refund a payment", "text": "Make a full or partial refund of a payment. It goes back to the card that paid."}
{"article": "guides/testing", "version": "2.0", "title": "Test cards", "text": "In test mode, the card 4242 4242 4242 4242 always succeeds."}
{"article": "guides/webhooks", "version": "2.0", "title": "Receive a webhook", "text": "We post each event to your webhook endpoint, and retry for three days. Check the signature first."}
{"article": "api/charges", "version": "2.1", "title": "Charges API", "text": "Charges are deprecated. Use a payment_intent to take a card payment."}
{"article": "api/errors", "version": "2.1", "title": "Error codes", "text": "A 402 means that the card was declined, and decline_code says why. A 429 means too many requests."}
{"article": "api/idempotency", "version": "2.1", "title": "Idempotent requests", "text": "Send an Idempotency-Key header, so that you can retry a request without a second charge."}
{"article": "api/payment-intents", "version": "2.1", "title": "Payment intents", "text": "A payment_intent follows one payment from checkout to capture."}
{"article": "guides/disputes", "version": "2.1", "title": "Disputes", "text": "A cardholder may dispute a payment. Send evidence within seven days. You can't refund a disputed payment."}
{"article": "guides/payouts", "version": "2.1", "title": "Payouts", "text": "Your balance is paid to your bank account each day. A webhook tells you if a payout fails."}
{"article": "guides/refunds", "version": "2.1", "title": "Refund a payment", "text": "Make a full or partial refund of a payment. It goes back to the card that paid."}
{"article": "guides/testing", "version": "2.1", "title": "Test cards", "text": "In test mode, the card 4242 4242 4242 4242 always succeeds."}
{"article": "guides/webhooks", "version": "2.1", "title": "Receive a webhook", "text": "We post each event to your webhook endpoint, and retry for three days. Check the signature first."}
{"article": "api/charges", "version": "2.2", "title": "Charges API", "text": "Charges are deprecated. Use a payment_intent to take a card payment."}
{"article": "api/errors", "version": "2.2", "title": "Error codes", "text": "A 402 means that the card was declined, and decline_code says why. A 429 means too many requests."}
{"article": "api/idempotency", "version": "2.2", "title": "Idempotent requests", "text": "Send an Idempotency-Key header, so that you can retry a request without a second charge."}
{"article": "api/payment-intents", "version": "2.2", "title": "Payment intents", "text": "A payment_intent follows one payment from checkout to capture, including 3D Secure."}
{"article": "guides/disputes", "version": "2.2", "title": "Disputes", "text": "A cardholder may dispute a payment. Send evidence within seven days. You can't refund a disputed payment."}
{"article": "guides/payouts", "version": "2.2", "title": "Payouts", "text": "Your balance is paid to your bank account each day. A webhook tells you if a payout fails."}
{"article": "guides/refunds", "version": "2.2", "title": "Refund a payment", "text": "Make a full or partial refund of a payment. It goes back to the card that paid."}
{"article": "guides/testing", "version": "2.2", "title": "Test cards", "text": "In test mode, the card 4242 4242 4242 4242 always succeeds. Others are declined or ask for 3D Secure."}
{"article": "guides/webhooks", "version": "2.2", "title": "Receive a webhook", "text": "We post each event to your webhook endpoint, and retry for three days. Check the signature first."}
{"article": "api/charges", "version": "3.0", "removed": true}
{"article": "api/errors", "version": "3.0", "title": "Error codes", "text": "A 402 means that the card was declined, and decline_code says why. A 429 means too many requests."}
{"article": "api/idempotency", "version": "3.0", "title": "Idempotent requests", "text": "Send an Idempotency-Key header to retry a payment or a refund safely. A key lasts a day."}
{"article": "api/payment-intents", "version": "3.0", "title": "Payment intents", "text": "A payment_intent follows one payment from checkout to capture, including 3D Secure."}
{"article": "guides/disputes", "version": "3.0", "title": "Disputes", "text": "A cardholder may dispute a payment. Send evidence within seven days. You can't refund a disputed payment."}
{"article": "guides/payouts", "version": "3.0", "title": "Payouts", "text": "Your balance is paid to your bank account each day. A webhook tells you if a payout fails."}
{"article": "guides/refunds", "version": "3.0", "title": "Refund a payment", "text": "Make a full or partial refund of a payment. A partial refund can be repeated until nothing is left."}
{"article": "guides/testing", "version": "3.0", "title": "Test cards", "text": "In test mode, the card 4242 4242 4242 4242 always succeeds. Others are declined or ask for 3D Secure."}
{"article": "guides/webhooks", "version": "3.0", "title": "Receive a webhook", "text": "We post each event to your webhook endpoint, and retry for three days. Check the signature first."}
{"article": "api/errors", "version": "3.1", "title": "Error codes", "text": "A 402 means that the card was declined, and decline_code says why. A 429 means too many requests."}
{"article": "api/idempotency", "version": "3.1", "title": "Idempotent requests", "text": "Send an Idempotency-Key header to retry a payment or a refund safely. A key lasts a day."}
{"article": "api/payment-intents", "version": "3.1", "title": "Payment intents", "text": "A payment_intent follows one payment from checkout to capture, including 3D Secure."}
{"article": "guides/disputes", "version": "3.1", "title": "Disputes", "text": "A cardholder may dispute a payment. Send evidence within seven days. You can't refund a disputed payment."}
{"article": "guides/payouts", "version": "3.1", "title": "Payouts", "text": "Your balance is paid to your bank account each day. A webhook tells you if a payout fails."}
{"article": "guides/refunds", "version": "3.1", "title": "Refund a payment", "text": "Make a full or partial refund of a payment. A partial refund can be repeated until nothing is left."}
{"article": "guides/testing", "version": "3.1", "title": "Test cards", "text": "In test mode, the card 4242 4242 4242 4242 always succeeds. Others are declined or ask for 3D Secure."}
{"article": "guides/webhooks", "version": "3.1", "title": "Receive a webhook", "text": "We post each event to your webhook endpoint, and retry for three days. Check the signature first."}
