# Manual Translation Orders

An HTTP service on Postgres that matches translation deliveries and invoices to ordered passages.
