# giftplan

A library for Rust that matches a church's expenses to gifts given for particular purposes.
