category burgers { adjust +0.50 }
