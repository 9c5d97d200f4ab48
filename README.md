# Sea Time Toward Promotion

An HTTP service on Postgres that counts ship engineers' qualifying sea time.
