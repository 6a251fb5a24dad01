# Earned Sending Limits

An HTTP service that raises or lowers each sender's daily email allowance at each receiving provider, according to how their earlier batches fared there.
