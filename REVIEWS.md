# Reviews

The bugs in both reviews have since been fixed, or settled by the owner as exceptions and limits. So
have the gaps about a sign-in's token and short cookies. README.md and NOTES.md say what holds today.

## 2027-01-08, at 93aac1c

I read the program and ran its build against scripted stores on the loopback address. I tried:
- failed trials, with odd statuses, bodies, headers, paths, ids, cookies and addresses, replies at 200
  characters and at 16 MiB, and secrets under a dozen kinds of escaping
- Ctrl-C, a kill, a closed terminal, a frozen worker, full output and two runs at once
- a cleanup list that's cut short, linked or edited, and checkouts and cancels that fail or stall
- both demo plans, 4,000 open requests, and cleanups of 200,000 orders (4 s) and 50,000 accounts (2 s).

I didn't try real TLS. Apart from secrets, I found no fault in the `Request:` and `Reply:` lines.

### Bugs, worst first

Unless it says otherwise, the plan has the steps cart, add and checkout, a `cancel`, and a
`timeout_ms` of 1000.

1. **Orders are lost without warning if the list is edited during a level, and the run is then killed.**
   - Input: the list has an earlier run's `unconfirmed` line, for visit `old-1`. Search at 600 visits a
     minute with no warm-up and `measure_s` 5. After 1 s, delete that line, as README.md advises:
     `sed -i /old-1/d test-orders/cleanup.jsonl`. After 3 s more, `kill -9` the search. Run `cleanup`.
   - Right: all 41 orders are canceled or listed, "even after a kill" (rule 4). They are without the
     edit. Nothing tells the user to leave the file alone during a run.
   - Got: "Canceled 10 test orders. Nothing is left to clean up.", exit code 0, and 31 orders open in
     the store. Without the kill no order is lost, but the deleted line comes back.
2. **A cookie's value is printed and listed if a step also keeps it.**
   - Input: `POST /carts` answers `{"id": "9f8e7d6c5b4a39281706f5e4"}`, and sets the cookie `cart` to the
     same. (a) Add's path is `/carts/${cart}/items?q=blue mug`. (b) The path is valid, and there's no `cancel`.
   - Right: no cookie is printed or listed (rule 9), and README.md says that both can be shared. The
     `Request:` line does hide such a value. In (b) the rule clashes with listing an order's cart, so
     the owner has to say which wins.
   - Got: (a) `… step add: /carts/9f8e7d6c5b4a39281706f5e4/items?q=blue mug isn't a valid path`.
     (b) The list has `"cart":"9f8e7d6c5b4a39281706f5e4"`.
3. **A password that's repeated whole, with URL and JSON escapes, is printed.**
   - Input: an account's password is `correct horse!`. A sign-in step gets a 400 with
     `{"got":"p=correct\u002Bhorse%21"}`, which is the password form-encoded, in JSON that escapes `+`.
   - Right: `Reply: {"got":"p=***"}`, by rule 9 and README.md's "with JSON, URL or HTML escapes".
   - Got: the body as it came. A password with a space, `&` and `"` also showed when it was form-encoded
     twice, as in a `?next=` link, or JSON-escaped three times.
4. **Canceling doesn't give up on a store whose replies stall partway.**
   - Input: `cleanup` of 640 placed orders. Each cancel gets a 503's headers and part of its body, and
     then nothing.
   - Right: 48 requests in 13 s, as when the store sends nothing. "A pass ends if all 16 time out"
     (NOTES.md), and "running out of time, even partway through a reply, is a timeout" (README.md).
   - Got: 1,920 requests in 130 s, which would be 20 minutes at the default timeout. No order was lost.

### For the owner to decide

I saw each of these. README.md or NOTES.md allows or names most of them, but they could hurt a user.

Orders can stay open while the report says "Nothing is left to clean up":
- A store that refuses a cancel with a 200 and `{"errors": […]}`, as GraphQL does, kept 11 orders of 11.
  So did one that redirects to its sign-in page, with 302 in `already_canceled_statuses`.
- With 404 in that list, a store that saves each order 0.5 s after its reply kept 5 of 11.
- A checkout that places an order, and answers 402, 409 or 429 with no id, isn't listed.

A report that "you can share" can hold a credential:
- A sign-in's 200 shows its live token if the body isn't quite JSON and has a space, as with a PHP
  warning or `)]}'` before it, or a `NaN` in it. So does a token that isn't where the plan says, if it's
  written `JWT …` or `bearer …`, or comes in a 302. README.md's warning covers none of these.
- If a step keeps `Bearer abc…` and the store repeats just `abc…`, it's shown. So is a password whose
  `'` comes back as `\'`, and a key that's written in the plan's own `Authorization` header.
- An accounts file with semicolons and a repeated row gets "line 3 repeats the id a@x;hunter2".

The report can mislead:
- With a cookie `items_in_cart=1` and the cart `c13`, the ticket's own example becomes
  `POST /carts/${cart}/items` and `quantity must be at least ***`.
- At 30 visits a minute, freezing the worker for 0.5 s made a 100 ms reply count as 502 ms. The level
  failed, and the store's step was blamed.
- A path such as `/s?q=café` is refused with "its address isn't a whole http or https one that the
  program chose. For one from data, use web.send_public…", which a user can't act on.
- If a plan sends `Accept-Encoding: gzip`, the reply isn't unpacked, so its line is unreadable.

## 2027-01-08, a second review, at 2d11a6b

The code hasn't changed, so I didn't retry the findings above. I ran the build on the loopback address, with:
- real TLS: trusted and untrusted certificates, 3,000 open requests, and too few file descriptors
- replies that are chunked, interim, HTTP/1.0, cut short, or still arriving when a level ends
- a plan's own headers, methods and bodies, extreme settings, and accounts with a BOM, quotes or line breaks
- a busy worker: replies of 1 and 4 MB under load, and 180,000 visits in one minute, all canceled
- two plans that share a list, cancels that are rate-limited or sometimes hang, and one bad account
- `nohup`, and SIGTERM in a level, a rest and a recovery.

### Bugs, worst first

1. **`cleanup` with one plan loses another plan's orders, and can cancel other people's.**
   - Input: plan A checks out with `POST /orders`, and cancels with `POST /orders/${order}/cancel`. Plan B
     is the same with `/preorders`. Search with each at 600 visits a minute, with one store and the default
     folder, and `kill -9` each after 1 s. That leaves orders 2 to 11 and preorders 102 to 111. Run
     `cleanup` with B, and then with A. (a) Both plans have `"already_canceled_statuses": [404]`.
     (b) Neither has, and other customers have preorders 1 to 5.
   - Right: A's ten orders are canceled or stay listed, and "nobody else's order is canceled" (rule 4).
     NOTES.md does say that `cleanup` takes any run's orders at that address, but rule 4 must always hold.
     Nothing tells the user to give each plan its own folder, and README.md's two demos share one.
   - Got: (a) "Canceled 20 test orders. Nothing is left to clean up.", exit code 0, and all ten of A's
     orders open and unlisted. (b) The other customers' preorders 2 to 5 were canceled. Orders 2 to 5
     stayed open, and the second `cleanup` said "Nothing is left to clean up", with exit code 0.
2. **A worker that can't keep up with large replies reports its own limit as the store's.**
   - Input: one step, `browse`, with `"keep": {"sku": "products.0.sku"}` and a `target_ms` of 500. The store
     answers at once with a fixed 4 MB list of 80,000 products. Search from 4,000 to 18,000 visits a minute,
     with `warm_up_s` 1 and `measure_s` 5. The rate at which it happens depends on the machine.
   - Right: those levels pass, or the worker is named as the limit, with "The store may serve more". The
     store met the target (rule 7): without `keep`, 18,000 passed with a p95 of 6 ms. So did two workers at
     once, at 4,500 each. A second client's median was under 5 ms in each failing search.
   - Got: "Best passing rate: 8,250 visits a minute" and "First step to suffer: browse, at 8,625 visits a
     minute", with a p95 of 1,359 ms and no word of the worker. The second client's longest wait in that
     run was 5 ms. All four searches, by HTTP or TLS, blamed the store. In a like one over TLS, a level at
     8,000 had 31 timeouts and a longest delay of 13 s. With 1 MB replies, the worker was rightly named.

### For the owner to decide

I saw each of these. README.md or NOTES.md allows most of them, but they could hurt a user.

Cleaning up:
- `cleanup` in a folder that has no list, as after a wrong `cd`, makes an empty one, says "Nothing is
  left to clean up" and exits 0.
- Cancels ignore a 429's `Retry-After`. A store that allows 50 a second got 2,850 requests for 1,000
  orders, and 850 stayed listed. The report doesn't say why, nor does it when orders are skipped because
  `--store` has `localhost` in place of `127.0.0.1`.
- One cancel that hangs holds up all the later ones. With 16 such orders among 800, `cleanup` took 180 s
  at the default timeout, where three timeouts and two pauses come to 40 s.

The result can mislead:
- One wrong password among 20 accounts failed every level: "Best passing rate: none", with `login` blamed.
  Nothing shows the 401 or the account.
- A level passed when every add got a 200 with `{"errors": ["busy"]}`. So did one in which 8 checkouts of
  10 got a 200 with `{"id": 0, "error": "out of stock"}`.
- One 0.25 s freeze of the worker, in the first warm-up, capped the whole search below that rate: 581 a
  minute, for an idle store. The report does say that the store may serve more.
- `"percentile": 0.95` is accepted, and asks that under 1% of requests be within their target.

Other:
- An accounts file with no header, whose first row is `a,hunter2,hunter2`, gets "two columns are named
  hunter2".
- A store with a private certificate authority works with `SSL_CERT_FILE`, which README.md doesn't say.
- An HTTPS store that ends its replies by just closing the socket can't be tested. The trial says to "set
  Request.allow_close_delimited", which a user can't do.
