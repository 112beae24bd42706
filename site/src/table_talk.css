/* The tabs wrap, so that none of a full table's is out of sight. */
.choices { flex-wrap: wrap }
